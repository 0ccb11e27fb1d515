import ./lineup { lineup_of }
import ./log { Row }
import ./settings { Outage }

fn on(load: Int, power: Int) -> Reading { Reading { power: power * 1000, cooling: load * 1000 } }

const off = Reading { power: 2000, cooling: 30_000 }

// The readings are for two chillers, ten minutes apart.
fn history_of(pairs: [(Reading, Reading)], outages: List<Outage> = []) -> History {
  rows = List.filled_by(pairs.size, at => {
    Row { minute: at * 10, readings: [pairs[at].0, pairs[at].1], condenser: 22.0 }
  })

  settings = Settings { capacities: [1_000_000, 1_000_000], outages }
  History.of(Log.from_rows(["A", "B"], rows), settings)
}

test "the plant's load is what its running chillers deliver, and its power is every meter" {
  outage = Outage { chiller: 1, from: 0, to: 10 }
  history = history_of([(on(500, 100), off), (on(300, 80), on(200, 70))], outages: [outage])
  expect history.snapshots == [
    Snapshot {
      running: lineup_of([0]),
      demand: Demand { load: 500_000, band: 7, out: lineup_of([1]) },
      metered: 102_000,
      baseline: 102_000,
    },
    Snapshot {
      running: lineup_of([0, 1]),
      demand: Demand { load: 500_000, band: 7, out: nobody },
      metered: 150_000,
      baseline: 150_000,
    },
  ]
}

test "the plant has a gap if any power, or a running chiller's cooling, is unknown" {
  history = history_of([
    (on(500, 100), Reading {}),
    (Reading { power: 100_000 }, off),
    (on(500, 100), Reading { power: 2000 }),
  ])

  expect history.snapshots.map(snapshot => snapshot is none) == [true, true, false]
}

// A # is running and a dot is stopped. At a ~ the meter reads standby, but the water shows cooling.
fn states_for(picture: Str) -> Text {
  readings = picture.bytes.map(mark => match mark {
    '#' => on(500, 100)
    '~' => on(500, 2)
    else => off
  })

  states = history_of(readings.map(reading => (reading, off))).states[0]
  states.map(state => "#.?".bytes[Int(state)]).utf8_lossy()
}

// The water may lag by a quarter of an hour, which here is two readings.
test states_for {
  "#~~#"      => "#??#"
  "#~~.~~#"   => "#.....#"
  "#~~~.~~~#" => "#?.....?#"
  ".#~#."     => ".#?#."
  "~#~"       => "?#?"
}

test "the baseline is the lower of the meter and the curve, and is none for a faulty reading" {
  odd = [(on(500, 400), off), (on(500, 90), off), (on(0, 100), off), (on(500, 15), off)]
  history = history_of(List.filled(6, (on(500, 100), off)) + odd)
  expect history.snapshots[6..].map(snapshot => snapshot?.baseline) == [102_000, 92_000, none, none]
}

test "a chiller's standby is its median, or the most that it could be if it never stopped" {
  pairs = [1, 3, 9].map(kilowatts => (on(500, 100), Reading { power: kilowatts * 1000 }))
  expect history_of(pairs).fleet.standby == [10_000, 3000]
}

test "nothing is learned from the first reading of a run" {
  bursts = history_of([(off, off), (on(500, 100), off)].repeat(10))
  expect bursts.fleet.curves[0].power_at(500_000, 7) is none

  steady = history_of(List.filled(6, (on(500, 100), off)))
  expect steady.fleet.curves[0].power_at(500_000, 7) == 100_000
  expect steady.fleet.curves[1].power_at(500_000, 7) is none
}

test "an efficiency of 0.5 or 25 is believed, and one just beyond isn't" {
  readings = [on(50, 100), on(500, 20), on(50, 101), on(501, 20)]
  expect readings.map(reading => believable(reading) is not none) == [true, true, false, false]
}

test "a spare chiller's rating isn't guessed from the months that it stood idle" {
  expect guess_capacity(List.filled(3000, off) + List.filled(10, on(625, 120))) == 630_000
}

type Load = Int where 100 <= it <= 2000
type Standby = Watts where it <= 10_000

test "however long a chiller stands idle, and whatever its water shows, the guess is the same" (
  loads: List<Load>,
  standby: Standby,
  cooling: u16,
  idle_readings: u16,
) {
  running = loads.map(load => on(load, 100))
  idle = List.filled(idle_readings, Reading { power: standby, cooling })
  expect guess_capacity(idle + running) == guess_capacity(running)
}

test "a rating is guessed from the highest loads, leaving out a rare spike" {
  expect guess_capacity(List.filled(400, on(893, 150)) + [on(2000, 300)]) == 900_000
  expect guess_capacity([]) == 10_000
}
