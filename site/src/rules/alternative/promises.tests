// The promises hold of any plan that's made, but no proof says that one always is. So these tests
// draw whole plants, with four unlike chillers, and ask for a study and for every replay.
import ../log { Chiller, Log, Row }
import ../reading { Reading }
import ../settings { Outage, Settings }
import ../thresholds/replay { Setpoints, ThresholdReplay }
import ../thresholds/threshold { find_thresholds }

const interval = 10

// In kilowatts. A chiller draws a fixed amount when it runs, and a share of its load on top.
const ratings = [1200, 1200, 600, 600]
const fixed_draws = [60, 30, 25, 10]
const loads_a_kilowatt = [8, 6, 7, 4]
const loads = [240, 480, 600]

type Level = Int where 0 <= it <= 2
type Length = Int where 1 <= it <= 5
type Trouble = missing | faulty | out_of_service(Level)
data Spell { running: [Bool; 4], level: Level, length: Length, trouble: Trouble? }
type Spells = List<Spell> where it.size <= 30

type Minutes = Int where 1 <= it <= 60
type Cost = Int where 0 <= it <= 20
pub data Plant { spells: Spells, min_run_minutes: Minutes, change_kilowatt_hours: Cost }

fn readings_of(running: [Bool], load: Int) -> List<Reading> {
  capacity = List.filled_by(4, chiller => Int(running[chiller]) * ratings[chiller]).sum()
  List.filled_by(4, chiller => {
    if not running[chiller] { return Reading { power: 1000, cooling: 0 } }
    share = load * 1000 * ratings[chiller] / capacity
    Reading {
      power: fixed_draws[chiller] * 1000 + share / loads_a_kilowatt[chiller],
      cooling: share,
    }
  })
}

// Each chiller is first seen alone and with the next at every load, so there's plenty to choose.
fn trial_runs() -> List<Spell> {
  var spells = List<Spell>()
  for running in [
    [true, false, false, false],
    [false, true, false, false],
    [false, false, true, false],
    [false, false, false, true],
    [true, true, false, false],
    [false, false, true, true],
  ] {
    for level in 0..=2 {
      spells.push(Spell { running, level, length: 5, trouble: none })
    }
  }

  spells + spells + [Spell { running: [false; 4], level: 0, length: 1, trouble: none }]
}

// Gives the rows too, of which there's none where one is missing.
pub fn study_and_rows(plant: Plant) -> (Study, List<Row?>) {
  var rows = List<Row?>(), outages = List<Outage>()
  for spell in trial_runs() + plant.spells {
    from = rows.size * interval
    for step in 0..spell.length {
      var readings = readings_of(spell.running, loads[spell.level])
      if spell.trouble == :faulty and step == 0 { readings[0].cooling = 0 }
      row = Row { minute: rows.size * interval, readings, condenser: 22.0 }
      rows.push(if spell.trouble == :missing and step == 1 { none } else { row })
    }

    if spell.trouble is some(:out_of_service(chiller)) {
      outages.push(Outage { chiller, from: from + 1, to: rows.size * interval - 1 })
    }
  }

  settings = Settings {
    capacities: ratings.map(rating => rating * 1000),
    outages,
    min_run_minutes: plant.min_run_minutes,
    change_kilowatt_hours: plant.change_kilowatt_hours,
  }

  (Study.of(Log.from_rows(["A", "B", "C", "D"], rows.filter_map(row => row)), settings), rows)
}

test "every plant gets a plan that saves something, and every threshold a replay" (
  plant: Plant,
  down: Level,
  up: Level,
) {
  set_time_limit(120s)
  (study, _) = study_and_rows(plant)
  expect study.tally(0, study.size()).avoidable > 0.0

  setpoints = Setpoints { down: loads[min(down, up)] + 1, up: loads[max(down, up)] + 1 }

  for threshold in find_thresholds(study) {
    replay = ThresholdReplay.of(study, threshold, setpoints)
    expect replay.rapid_count <= replay.switch_count
  }
}

test "the figures for any span are the sums of its rows" (plant: Plant, one: u16, other: u16) {
  set_time_limit(120s)
  (study, rows) = study_and_rows(plant)
  ends = [one, other].map(back => study.size() - Int(back) % (study.size() + 1)).sorted()
  (from, to) = (ends[0], ends[1])
  readings = rows[from..to].filter_map(row => row).flat_map(row => row.readings)

  // Six readings of a thousand watts make a kilowatt-hour.
  tally = study.tally(from, to)
  expect tally.cooling == F64(readings.sum(each => Int(each.cooling else 0))) / 6000.0
  expect tally.electricity == F64(readings.sum(each => Int(each.power else 0))) / 6000.0
  expect tally.avoidable == F64(study.plan.savings[from..to].sum()) / 6000.0
  expect tally.missing_minutes == rows[from..to].count(row => row is none) * interval
}

type Place = Int where 0 <= it <= 4
type Trickle = Int where 0 <= it <= 100_000

// Its water is blank, or shows no more than a stopped chiller's may.
fn with_isolated_chiller(study: Study, place: Place, cooling: Trickle?) -> Study {
  var log = study.log, settings = study.settings
  readings = List.filled(log.size(), Reading { cooling: cooling.map(watts => watts) })
  log.chillers.insert(place, Chiller { name: "Isolated", readings })
  settings.capacities.insert(place, 900_000)
  for edit outage in settings.outages {
    if outage.chiller >= place { outage = Outage { ..outage, chiller: outage.chiller + 1 } }
  }

  settings.outages.push(Outage { chiller: place, from: 0, to: log.minute_at(log.size()) })
  Study.of(log, settings)
}

test "a chiller that's isolated throughout changes no total, saving, start or threshold" (
  plant: Plant,
  place: Place,
  cooling: Trickle?,
) {
  set_time_limit(120s)
  (without, _) = study_and_rows(plant)
  study = with_isolated_chiller(without, place, cooling)
  expect study.tally(0, study.size()) == without.tally(0, without.size())
  expect study.plan.savings == without.plan.savings
  expect not study.plan.lineups.any(lineup => lineup.has(place))
  expect study.starts_in(study.plan.lineups) == without.starts_in(without.plan.lineups)

  setpoints = Setpoints { down: 300, up: 500 }
  found = [study, without].map(each => {
    find_thresholds(each).map(threshold => {
      (
        threshold.switch_count(),
        threshold.rapid_count(),
        ThresholdReplay.of(each, threshold, setpoints),
      )
    })
  })

  expect found[0] == found[1]
}
