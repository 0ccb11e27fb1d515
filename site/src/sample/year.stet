// A year of readings from the made-up tower, so that there's something to look at straight away.
import random { Rng }
import time
import ../files/timestamp { minute_of }
import ../rules/curve { Capacity }
import ../rules/lineup { Lineup }
import ../rules/log { Log, Row, minutes_a_day }
import ../rules/reading { Instruments }
import ../rules/settings { Outage, Settings, out_of_service }
import ./plant { Machine, Sequence, machines }
import ./tower { Conditions, Tower, jitter }

const interval = 5
const standby_kilowatts = 0.6
const first_minute = minute_of(time.Date { year: 2026, month: 1, day: 1 })

const outages: List<Outage> = [
  Outage { chiller: 0, from: minute_in(67, 8), to: minute_in(78, 16) },
  Outage { chiller: 2, from: minute_in(130, 8), to: minute_in(148, 16) },
  Outage { chiller: 1, from: minute_in(291, 8), to: minute_in(302, 16) },
]

// The logger was down for these times, each given by its start and its length in hours.
const blackouts: List<(Int, Int)> = [
  (minute_in(40, 13), 3), (minute_in(174, 10), 53), (minute_in(252, 9), 1),
]

fn minute_in(day: Int, hour: Int) -> Int { first_minute + day * minutes_a_day + hour * 60 }

pub fn sample_settings() -> Settings {
  capacities = machines.map(machine => Capacity((machine.capacity * 1000.0).to_int_clamped()))
  Settings { capacities, outages }
}

pub fn sample_log(days: Int = 365) -> Log {
  var rows = List<Row>()
  simulate_days(days, (minute, condenser, instruments) => {
    rows.push(Row { minute, condenser, readings: instruments.map(each => each.reading()) })
  })

  Log.from_rows(machines.map(machine => machine.name), rows) catch _ {
    panic("the sample is regular")
  }
}

// The same readings as a file, which shows the format that the page reads.
pub fn sample_csv(days: Int = 365) -> Text {
  var text = "Time,Condenser (°C)"
  for machine in machines {
    name = machine.name
    text.add(",{name} flow (L/s),{name} entering (°C),{name} leaving (°C),{name} power (kW)")
  }

  simulate_days(days, (minute, condenser, instruments) => {
    text.add("\n{timestamp.write(minute)},{condenser}")
    for each in instruments {
      for figure in [each.flow, each.entering, each.leaving, each.kilowatts] {
        text.add(if figure is some(number) { ",{number}" } else { "," })
      }
    }
  })

  text
}

fn simulate_days(days: Int, write: fn(Int, F64, [Instruments])) {
  var tower = Tower(), sequence = Sequence(), rng = random.new(4), last_load = 0.0
  for elapsed in 0..days * minutes_a_day by interval {
    minute = first_minute + elapsed
    conditions = tower.advance(elapsed)
    out = out_of_service(outages, minute, minute + interval)
    running = sequence.choose(last_load, elapsed / minutes_a_day, out)
    last_load = conditions.load
    if blackouts.any(((from, hours)) => from <= minute < from + hours * 60) { continue }
    write(minute, rounded(conditions.condenser, 10.0), measure(running, conditions, edit rng))
  }
}

fn measure(running: Lineup, conditions: Conditions, edit rng: Rng) -> List<Instruments> {
  var capacity = 0.0
  for index, machine in machines {
    if running.has(index) { capacity += machine.capacity }
  }

  List.filled_by(machines.size, index => {
    if not running.has(index) {
      return Instruments { flow: 0.0, entering: 14.0, leaving: 14.0, kilowatts: standby_kilowatts }
    }

    part = (conditions.load / capacity).clamp(0.12, 1.0)
    measure_running(machines[index], part, conditions.condenser, edit rng)
  })
}

// Each machine has a steady flow, which it cools by six degrees at full load.
fn measure_running(machine: Machine, part: F64, condenser: F64, edit rng: Rng) -> Instruments {
  power = machine.power(part * machine.capacity, condenser) * (1.0 + 0.012 * jitter(edit rng))
  Instruments {
    flow: rounded(machine.capacity / 4.19 / 6.0 * (1.0 + 0.008 * jitter(edit rng)), 10.0),
    entering: rounded(6.5 + 6.0 * part, 100.0),
    leaving: 6.5,
    kilowatts: rounded(power, 10.0),
  }
}

fn rounded(figure: F64, steps: F64) -> F64 { (figure * steps).round() / steps }
