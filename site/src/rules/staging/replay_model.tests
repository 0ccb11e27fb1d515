// A table's replay, held against a slow model on drawn plants and tables. The model follows the
// rules that README.md gives under "The staging table", and shares no code with the controller.
import ../lineup { Lineup, lineup_of }
import ../alternative/promises { Plant, study_and_rows }
import ../reading { Reading }
import ./replay { Account, StagingReplay }
import ../settings { Outage, RestMinutes, Settings }
import ./stages { Stage, Staging }
import ../study { Study }
import ../thresholds/replay as threshold_replay { Setpoints, ThresholdReplay }
import ../thresholds/threshold { find_thresholds }

const chillers: List<Int> = [0, 1, 2, 3]

type Chiller = Int where 0 <= it <= 3
type Back = Int where 1 <= it <= 120
type Length = Int where 1 <= it <= 12

// Each begins `back` readings before the end of the log.
type Harm = outage | blank_water | blank | isolation
data Mishap { harm: Harm, chiller: Chiller, back: Back, length: Length }
type Mishaps = List<Mishap> where it.size <= 8

// The ratings are cut to this share, so that they sometimes fall short.
type Percent = Int where 10 <= it <= 100
pub data Troubled { plant: Plant, mishaps: Mishaps, rated: Percent?, rest: RestMinutes? }

pub fn troubled_study(troubled: Troubled) -> Study {
  (whole, _) = study_and_rows(troubled.plant)
  var log = whole.log, settings = whole.settings
  settings.min_rest_minutes = troubled.rest else 0
  for edit rating in settings.capacities { rating = rating * (troubled.rated else 100) / 100 }
  for mishap in troubled.mishaps {
    from = log.size() - mishap.back
    to = min(from + mishap.length, log.size())
    if mishap.harm is :outage | :isolation {
      (begins, ends) = (log.minute_at(from) + 3, log.minute_at(to))
      settings.outages.push(Outage { chiller: mishap.chiller, from: begins, to: ends })
    }

    for edit reading in log.chillers[mishap.chiller].readings[from..to] {
      if mishap.harm != :outage { reading.cooling = none }
      if mishap.harm is :blank | :isolation { reading.power = none }
    }
  }

  Study.of(log, settings)
}

// Setpoints rise by 60 kW at a time, so they often fall exactly on a load.
type Rise = Int where 1 <= it <= 5
type Bits = u8 where 1 <= it <= 15
data Rung { bits: Bits, up: Rise, down: Rise }
pub type Rungs = List<Rung> where 1 <= it.size <= 8

pub fn staging_from(rungs: Rungs) -> Staging {
  var stages: List<Stage> = [Stage { chillers: Lineup(rungs[0].bits) }]
  for rung in rungs[1..] {
    before = stages[stages.size - 1]
    up = before.up + rung.up * 60
    stages.push(Stage {
      chillers: Lineup(rung.bits),
      up,
      down: min(up, before.down + rung.down * 60),
    })
  }

  Staging.of(stages, 4) catch _ { panic("that's a good table") }
}

fn is_out(study: Study, chiller: Int, at: Int) -> Bool {
  study.settings.outages.any(outage => {
    outage.chiller == chiller
      and outage.from < study.log.minute_at(at + 1)
      and study.log.minute_at(at) < outage.to
  })
}

fn can_start(study: Study, chiller: Int, at: Int) -> Bool {
  for minutes in 0..study.settings.min_run_minutes by study.log.interval {
    if is_out(study, chiller, at + minutes / study.log.interval) { return false }
  }

  true
}

fn rating(study: Study, running: [Int]) -> Int {
  running.sum(chiller => Int(study.settings.capacities[chiller]))
}

// Gives the stage and the chillers at each reading.
fn model_decisions(study: Study, stages: [Stage]) -> List<(Int, Lineup)> {
  var decisions = List<(Int, Lineup)>(), stage = 0, running = List<Int>(), minutes_run = [0; 4]
  var rest_left = [0; 4]
  for at, snapshot in study.history.snapshots {
    before = copy running
    if snapshot is some(known) {
      load = known.demand.load
      stage = if known.running.size() == 0 { 0 } else { max(stage, 1) }
      while 0 < stage < stages.size and load > stages[stage].up * 1000 { stage += 1 }
      while stage > 1 and load < stages[stage - 1].down * 1000 { stage -= 1 }

      available = chillers.filter(each => {
        if running.has(each) { not is_out(study, each, at) } else { can_start(study, each, at) }
      })

      wanted = chillers.filter(each => stage > 0 and stages[stage - 1].chillers.has(each))
      rested = available.filter(each => rest_left[each] <= 0)
      resting = available.filter(each => rest_left[each] > 0)
      var taken = wanted.filter(each => rested.has(each))
      for _ in wanted.filter(each => not available.has(each)) {
        if rested.first_where(each => not taken.has(each)) is some(spare) { taken.push(spare) }
      }

      for _ in wanted.filter(each => resting.has(each)) {
        spares = available.filter(each => before.has(each)) + rested
        if spares.first_where(each => not taken.has(each)) is some(spare) { taken.push(spare) }
      }

      for each in running {
        if minutes_run[each] < study.settings.min_run_minutes { taken.push_unique(each) }
      }

      for each in rested + resting {
        if rating(study, taken) < load { taken.push_unique(each) }
      }

      for spared in resting.reversed() {
        others = taken.filter(each => each != spared)
        if rating(study, others) >= load { taken = others }
      }

      running = taken
    } else {
      running.retain(each => not is_out(study, each, at))
    }

    for each in chillers {
      minutes_run[each] = if running.has(each) { minutes_run[each] + study.log.interval } else { 0 }
      if before.has(each) { rest_left[each] = study.settings.min_rest_minutes }
      rest_left[each] = if running.has(each) { 0 } else { rest_left[each] - study.log.interval }
    }

    decisions.push((stage, lineup_of(running)))
  }

  decisions
}

fn model_starts(study: Study, lineups: [Lineup], chiller: Int) -> Int {
  logged = study.duties[chiller].runs.map(run => run.from)
  var starts = 0
  for at in 1..lineups.size {
    is_hidden = study.history.snapshots[at - 1..=at].any(snapshot => {
      snapshot?.demand.isolated.has(chiller) else true
    })

    is_added = lineups[at].has(chiller) and not lineups[at - 1].has(chiller)
    starts += Int(if is_hidden { logged.has(at) } else { is_added })
  }

  starts
}

test "a replay agrees with the slow model" (troubled: Troubled, rungs: Rungs) {
  set_time_limit(120s)
  (study, staging) = (troubled_study(troubled), staging_from(rungs))
  replay = StagingReplay.of(study, staging)
  decisions = model_decisions(study, staging.stages)
  expect replay.decisions.map(decision => (decision.stage, decision.lineup)) == decisions
  expect replay.starts
    == chillers.map(each => model_starts(study, decisions.map(decision => decision.1), each))

  var accounts = List.filled(rungs.size + 1, Account {}), shortfall = 0
  for at, (stage, lineup) in decisions {
    known = study.history.snapshots[at] else continue
    accounts[stage].readings += 1
    shortfall += Int(rating(study, lineup.members()) < known.demand.load)
    if lineup == known.running { continue }
    if known.baseline is some(baseline)
        and study.history.fleet.assess(lineup, known.demand) is :possible(power) {
      accounts[stage].saved += baseline - power
    } else {
      accounts[stage].unpriced += 1
    }
  }

  expect (replay.accounts, replay.shortfall) == (accounts, shortfall)
}

test "a rest changes nothing in the study, or in a threshold's replay" (troubled: Troubled) {
  set_time_limit(120s)
  rested = troubled_study(troubled)
  plain = Study.of(rested.log, Settings { ..rested.settings, min_rest_minutes: 0 })
  expect (rested.history, rested.plan, rested.duties) == (plain.history, plain.plan, plain.duties)
  expect rested.tally(0, rested.size()) == plain.tally(0, plain.size())

  setpoints = Setpoints { down: 300, up: 500 }
  found = [rested, plain].map(study => {
    find_thresholds(study)
      .map(threshold => (threshold, ThresholdReplay.of(study, threshold, setpoints)))
  })

  expect found[0] == found[1]
}

type Load = Int where 0 <= it <= 3000

test "changing later loads never changes what ran earlier" (
  troubled: Troubled,
  rungs: Rungs,
  back: Back,
  later: [Load; 5],
) {
  set_time_limit(120s)
  study = troubled_study(troubled)
  var log = study.log
  from = log.size() - back
  for index, edit chiller in log.chillers {
    for at in from..study.size() {
      load = later[(at + index) % 5]
      chiller.readings[at] = Reading { power: load * 200, cooling: load * 1000 }
    }
  }

  replays =
    [study, Study.of(log, study.settings)].map(each => StagingReplay.of(each, staging_from(rungs)))
  expect replays[0].decisions[..from] == replays[1].decisions[..from]
}
