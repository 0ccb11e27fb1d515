// Looks for the staging table that saves most, of those that the engineer would accept. Sketches
// are replayed, and then the best are improved a step at a time, for as long as the budget lasts.
import ./controller { Cue, cues_of }
import ../facts
import ../lineup { Lineup, all_lineups, nobody }
import ./replay { StagingReplay }
import ./stages { Stage, Staging }
import ../study { Study }
import ./survey { Charges, Survey, spacing_at, widths }

// The replays that may be tried are as many as have this many readings in all, within these bounds.
const readings_to_replay = 12_000_000
const fewest_replays = 24
const most_replays = 1500

// The most starts and unpriced readings that a suggestion may have.
data Limits { starts: Int, unpriced: Int }

fn Limits.of(study: Study) -> Limits {
  running = study.history.snapshots.count(snapshot => (snapshot?.running else nobody) != nobody)
  Limits { starts: study.tally(0, study.size()).starts, unpriced: running / 4 }
}

// Less is better, part by part. The excess is how far it is beyond the limits.
data Score { excess: Int, loss: Int, unpriced: Int, starts: Int, stage_count: Int }
Score is Ordered

data Attempt { staging: Staging, score: Score }

type Search {
  cues: List<Cue>,
  usual_loads: List<Int>,
  limits: Limits,
  budget: Int,
  tried: Map<List<Stage>, Attempt> = Map(),
}

spec fn is_acceptable_for(study: Study, replay: StagingReplay) -> Bool {
  logged_starts = range_list(0, study.log.chillers.size).sum(chiller => {
    range_list(0, study.size()).count(at => facts.is_start(study.log, study.settings, chiller, at))
  })

  running =
    study.history.snapshots.count(snapshot => snapshot is some(known) and known.running != nobody)
  replay.accounts.sum(account => account.saved) > 0
    and replay.starts.sum() <= logged_starts
    and 4 * replay.accounts.sum(account => account.unpriced) <= running
}

// The engineer's own table is tried too, so one that's acceptable is never swapped for a worse.
pub fn suggest(study: Study, own: Staging?) -> Staging? {
  claim if result is some(staging) and StagingReplay.of(study, staging) returns replay {
    is_acceptable_for(study, replay)
  }

  limits = Limits.of(study)
  best = try best_found(study, limits, own)
  replay = StagingReplay.of(study, best)
  is_within = replay.starts.sum() <= limits.starts and replay.unpriced() <= limits.unpriced
  if is_within and replay.saved() > 0 { best } else { none }
}

fn best_found(study: Study, limits: Limits, own: Staging?) -> Staging? {
  budget = (readings_to_replay / study.size()).clamp(fewest_replays, most_replays)
  cues = cues_of(study)
  var search = Search { usual_loads: usual_loads(cues), cues, limits, budget }
  if own is some(staging) { _ = search.attempt(study, staging.stages) }
  search.try_sketches(study)
  for first in search.tried.values().sorted_by(attempt => attempt.score) {
    if search.tried.size < budget { search.improve(study, first) }
  }

  search.tried.values().min_by(attempt => attempt.score)?.staging
}

// It's none for a bad table, and for a new one once the budget is spent.
fn Search.attempt(edit self, study: Study, stages: List<Stage>) -> Attempt? {
  if @tried.get(stages) is some(earlier) { return earlier }
  if @tried.size >= @budget { return none }

  staging = Staging.of(stages, study.duties.size) catch _ { return none }
  replay = StagingReplay.along(study, @cues, staging)
  (starts, unpriced) = (replay.starts.sum(), replay.unpriced())
  excess = max(starts - @limits.starts, 0) + max(unpriced - @limits.unpriced, 0)
  score = Score { excess, loss: -replay.saved(), unpriced, starts, stage_count: stages.size }
  @tried[stages] = Attempt { staging, score }
  Attempt { staging, score }
}

// Whichever limit a sketch breaks is charged for, more and more, until one keeps them both.
fn Search.try_sketches(edit self, study: Study) {
  survey = Survey.of(study, @cues)
  usual_power =
    study.metered.between(0, study.size()) / max(study.known.between(0, study.size()), 1)
  for width in widths {
    var charges = Charges { start: 1, unpriced: 1 }
    for _ in 0..8 {
      score = @attempt(study, survey.sketch(width, charges))?.score else return
      if score.excess == 0 { break }
      if score.starts > @limits.starts {
        charges.start = max(3 * charges.start, usual_power * 2 / study.log.interval)
      }

      if score.unpriced > @limits.unpriced {
        charges.unpriced = max(3 * charges.unpriced, usual_power / 50)
      }
    }
  }
}

// Takes each small change that's for the better, until none is.
fn Search.improve(edit self, study: Study, first: Attempt) {
  // Any way back within the limits is for the better, so they're all tried before one is taken.
  var best = first
  if first.score.excess > 0 {
    for stages in @neighbors(first.staging) {
      if @attempt(study, stages) is some(found) and found.score < best.score { best = found }
    }
  }

  var turn = 0, misses = 0, nearby = @neighbors(best.staging)
  while misses < nearby.size {
    (turn, misses) = (turn + 1, misses + 1)
    found = @attempt(study, nearby[turn % nearby.size]) else continue
    if found.score < best.score {
      (nearby, misses, best) = (@neighbors(found.staging), 0, found)
    }
  }
}

// Some of these are bad tables. Setpoints come first, since a sketch is roughest there.
fn Search.neighbors(self, staging: Staging) -> List<List<Stage>> {
  lineups = all_lineups(staging.chiller_count)
  with_moved_setpoints(staging.stages)
    + with_changed_stage(staging.stages, lineups)
    + with_split_stage(staging.stages, lineups, @usual_loads)
}

fn with_moved_setpoints(stages: [Stage]) -> List<List<Stage>> {
  var all = List<List<Stage>>()
  for steps in [2, -2, 1, -1, 6, -6] {
    for index in 1..stages.size {
      stage = stages[index]
      up = stage.up + steps * spacing_at(stage.up)
      down = stage.down + steps * spacing_at(stage.down)
      for changed in [Stage { ..stage, up }, Stage { ..stage, down }, Stage { ..stage, up, down }] {
        all.push(stages[..index] + [changed] + stages[index + 1..])
      }
    }
  }

  all
}

// A stage is removed, or else it gains, loses or swaps one chiller.
fn with_changed_stage(stages: [Stage], lineups: [Lineup]) -> List<List<Stage>> {
  var all = List<List<Stage>>()
  for index, stage in stages {
    var fewer = stages[..index] + stages[index + 1..]
    if edit fewer.first() is some(first) { first = Stage { chillers: first.chillers } }
    all.push(fewer)
    for chillers in lineups {
      if max(chillers.without(stage.chillers).size(), stage.chillers.without(chillers).size())
          == 1 {
        all.push(stages[..index] + [Stage { ..stage, chillers }] + stages[index + 1..])
      }
    }
  }

  all
}

// A stage is split in two at one of these loads, and either half gets other chillers.
fn with_split_stage(stages: [Stage], lineups: [Lineup], ups: [Int]) -> List<List<Stage>> {
  var all = List<List<Stage>>()
  for up in ups {
    index = stages.find_last_where(stage => stage.up < up) else continue
    stage = stages[index]
    for down in [up, up / 2, up / 5] {
      for other in lineups {
        for (lower, upper) in [(stage.chillers, other), (other, stage.chillers)] {
          halves = [Stage { ..stage, chillers: lower }, Stage { chillers: upper, up, down }]
          all.push(stages[..index] + halves + stages[index + 1..])
        }
      }
    }
  }

  all
}

// Round setpoints that are just under the plant's loads, from its lightest to its heaviest.
fn usual_loads(cues: [Cue]) -> List<Int> {
  loads = cues.filter_map(cue => if cue.call is :load(load) { (load - 1) / 1000 } else { none })
  var levels = List<Int>()
  for level in Set.of(loads.map(load => load.round_down(spacing_at(load)))) { levels.push(level) }
  levels.sorted().chunks(max(levels.size / 6, 1)).map(chunk => chunk[0])
}
