import ../fixture { csv_of, minute_at, morning, study_of, study_of_csv }
import ./pictures { lineups_in }
import ./reading { Reading }
import ./settings { Outage }

test "the morning's totals are those worked out by hand" {
  // CH-1 ran alone for 13 readings and both for 14, and each of those could have saved 50 kW, but
  // for the two after the gap, where CH-2 may have only just started.
  study = study_of(morning)
  expect study.tally(0, 32) == Tally {
    cooling: 27.0 * 628.5 / 4.0,
    electricity: (13.0 * 120.0 + 14.0 * 170.0) / 4.0,
    avoidable: 12.0 * 50.0 / 4.0,
    starts: 4,
    short_runs: 2,
    missing_minutes: 30,
  }

  expect study.plan.lineups == lineups_in(".aaaaaaaaaaaaaaaaaaaaaaa..22aa..")
  expect study.starts_in(study.plan.lineups) == 1
}

test "a part of the log has only its own energy and starts" {
  tally = study_of(morning).tally(9, 19)
  expect (tally.avoidable, tally.starts, tally.short_runs, tally.missing_minutes)
    == (100.0, 1, 0, 0)
}

test "nothing is saved by a chiller that's out" {
  outage = Outage { chiller: 0, from: minute_at(26), to: minute_at(32) }
  expect study_of(morning, outages: [outage]).tally(0, 32).avoidable == 125.0
}

test "stopping a chiller saves nothing if its standby power eats up the difference" {
  // Both together draw 125 kW. CH-1 alone draws 120 kW, but then CH-2's heaters draw 9 kW.
  text = csv_of("aaaaaaaa{"2".repeat(40)}")
    .replace("0,15,15,0", "0,15,15,9")
    .replace("12,7,80", "12,7,60")
    .replace("12,7,90", "12,7,65")
  study = study_of_csv(text)
  expect study.tally(8, 48).avoidable == 0.0
}

test "a plant that never ran has nothing to save" {
  expect study_of("....").tally(0, 4).avoidable == 0.0
}

type Mark = alone | both | stopped | missing

test "the plan never costs more, nor saves more than was used" (marks: List<Mark>) {
  picture = marks.map(mark => "a2.?".bytes[Int(mark)]).utf8_lossy()
  study = study_of("{morning}{picture}{".".repeat(marks.size)}")
  tally = study.tally(0, study.size())
  expect 0.0 <= tally.avoidable < tally.electricity
}

type Standby = Int where 0 <= it <= 10_000
type Together = Int where 90 <= it <= 140
type Choice = a | b | both

test "a saving is just what the plant's meters would have shown" (
  standby: [Standby; 2],
  together: Together,
  choices: List<Choice>,
) {
  // Each combination is first seen for long enough to be learned.
  picture = "aaaaaaaggggggg2222222" + choices.map(choice => "ag2".bytes[Int(choice)]).utf8_lossy()
  var log = study_of(picture).log
  for chiller in 0..2 {
    for at, mark in picture.bytes {
      edit reading = log.chillers[chiller].readings[at]
      if mark == '2' { reading.power = together * 500 }
      if reading.power == 0 { reading.power = standby[chiller] }
    }
  }

  lineups = lineups_in(picture.replace("g", "b"))
  watts = Map.of([0, 7, 14], at => {
    (lineups[at], log.chillers.sum(each => Int(each.readings[at].power else 0)))
  })

  settings = Settings { capacities: [700_000, 700_000], change_kilowatt_hours: 0 }
  plan = Study.of(log, settings).plan
  for at, ran in lineups {
    expect plan.savings[at] == watts[ran] - watts[plan.lineups[at]]
  }
}

type Instrument = meter | flow | both
type Length = Int where 1 <= it <= 4
type Lag = Int where -20 <= it <= 20

// Some instruments are blank for a few readings. There may be an outage that's as long, and that
// begins some minutes before or after.
data Blank { at: u8, length: Length, is_b: Bool, instrument: Instrument, outage_lag: Lag? }

fn is_isolated(study: Study, chiller: Int, at: Int) -> Bool {
  reading = study.log.chillers[chiller].readings[at]
  reading.power is none
    and (reading.cooling else 0) <= 100_000
    and study.settings.outages.any(outage => {
      outage.chiller == chiller and outage.from < minute_at(at + 1) and minute_at(at) < outage.to
    })
}

fn is_gap(study: Study, at: Int) -> Bool {
  readings = study.log.chillers.map(each => each.readings[at])
  readings.all(reading => reading.power is none) or [0, 1].any(chiller => {
    watts = readings[chiller].power else return not is_isolated(study, chiller, at)
    watts > 10_000 and readings[chiller].cooling is none
  })
}

// Whether the alternative runs a chiller at a reading, or none if nobody can say.
fn runs_in_alternative(study: Study, chiller: Int, at: Int) -> Bool? {
  watts = try study.log.chillers[chiller].readings[at].power
  if is_gap(study, at) { watts > 10_000 } else { study.plan.lineups[at].has(chiller) }
}

fn study_with_blanks(marks: [Mark], blanks: [Blank]) -> Study {
  picture = marks.map(mark => "a2.?".bytes[Int(mark)]).utf8_lossy()
  var log = study_of("{morning}{picture}{".".repeat(marks.size)}").log, outages = List<Outage>()
  for blank in blanks {
    (chiller, from) = (Int(blank.is_b), Int(blank.at) % log.size())
    to = min(from + blank.length, log.size())
    for edit reading in log.chillers[chiller].readings[from..to] {
      if blank.instrument != :flow { reading.power = none }
      if blank.instrument != :meter { reading.cooling = none }
    }

    if blank.outage_lag is some(lag) {
      outages.push(Outage { chiller, from: minute_at(from) + lag, to: minute_at(to) + lag })
    }
  }

  Study.of(log, Settings { capacities: [700_000, 700_000], outages })
}

test "blank cells leave each chiller as it was logged" (marks: List<Mark>, blanks: List<Blank>) {
  study = study_with_blanks(marks, blanks)
  var starts = 0
  for chiller, duty in study.duties {
    var before: Bool? = none
    for at in 0..study.size() {
      now = runs_in_alternative(study, chiller, at)
      expect duty.planned.between(at, at + 1) == Int(now == true)
      if before == false and now == true { starts += 1 }
      before = now
    }
  }

  expect study.starts_in(study.plan.lineups) == starts
}

test "every reading counts in full, unless something that matters is unknown" (
  marks: List<Mark>,
  blanks: List<Blank>,
) {
  study = study_with_blanks(marks, blanks)
  for at in 0..study.size() {
    readings = study.log.chillers.map(each => each.readings[at])
    counted = readings.filter(reading => not is_gap(study, at) and reading.power is not none)
    tally = study.tally(at, at + 1)
    expect tally.missing_minutes == if is_gap(study, at) { 15 } else { 0 }
    expect tally.cooling == F64(counted.sum(each => Int(each.cooling else 0))) / 4000.0
    expect tally.electricity == F64(counted.sum(each => Int(each.power else 0))) / 4000.0
  }
}

type Excess = Int where -2 <= it <= 2
type RunningWatts = Int where 10_001 <= it <= 60_000

test "cooling beyond both the rating and 25 times the power is as good as blank, and no other is" (
  place: u8,
  is_b: Bool,
  power: RunningWatts,
  excess: Excess,
) {
  settings = Settings { capacities: [800_000, 700_000] }
  (chiller, at) = (Int(is_b), Int(place) % morning.size)
  cooling = each(settings.capacities[chiller], 25 * power, 20_000_000) + excess
  var log = study_of(morning).log
  log.chillers[chiller].readings[at] = Reading { power, cooling }
  study = Study.of(log, settings)
  log.chillers[chiller].readings[at].cooling = none
  blank = Study.of(log, settings)

  is_too_much = cooling > settings.capacities[chiller] and cooling > 25 * power
  expect study.history.states == blank.history.states
  expect study.overstated_minutes(chiller) == 15 * Int(is_too_much)
  if is_too_much {
    expect study.history.snapshots == blank.history.snapshots and study.plan == blank.plan
  } else {
    expect (study.history.snapshots[at] is none) == (morning[at] == '?')
  }
}

test "a minimum run that isn't a whole number of readings is rounded up" {
  // Sixteen minutes takes two readings, so the lone one of both chillers can't be replaced.
  log = study_of(".aaaaaaa.2.").log
  saved = [15, 16].map(minutes => {
    settings = Settings {
      capacities: [700_000, 700_000],
      min_run_minutes: minutes,
      change_kilowatt_hours: 1,
    }

    Study.of(log, settings).tally(0, log.size()).avoidable
  })

  expect saved == [12.5, 0.0]
}

test "a change is weighed in kilowatt-hours, whatever the interval" {
  // Six readings five minutes apart, at 50 kW each, would save 25 kWh.
  log = Log { ..study_of("aaaaaaaa222222").log, interval: 5 }
  (change_kilowatt_hours, saved) = each((24, 25.0), (25, 0.0))
  study = Study.of(log, Settings { capacities: [700_000, 700_000], change_kilowatt_hours })
  expect study.tally(0, log.size()).avoidable == saved
}

test "a chiller that was only seen alone in cool weather earns nothing in warm" {
  var log = study_of("aaaaaaaa22222222").log
  log.condenser[12..].fill(28.0)
  study = Study.of(log, Settings { capacities: [700_000, 700_000] })
  expect (study.tally(8, 12).avoidable, study.tally(12, 16).avoidable) == (50.0, 0.0)
}
