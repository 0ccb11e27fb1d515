// What a controller would run if it were given a staging table. It's handed one cue at a time, and
// never sees a curve or a later load.
import ../curve { Capacity }
import ../facts
import ../lineup { Lineup, everybody, nobody, same_members }
import ../reading { Watts }
import ../settings { out_of_service }
import ./stages { Staging }
import ../study { Study }

part proofs/controller

pub type Call = gap | stopped | load(Watts)

// Outages are planned, so a controller knows of one that's due. Those in `due_out` are out for some
// part of a minimum run that begins with this reading.
pub data Cue { call: Call, out: Lineup, due_out: Lineup }

// The minimum run and the minimum rest are in readings.
pub data Controller { ratings: List<Capacity>, min_run: Int, min_rest: Int }
  where ratings.size <= 8 and min_run >= 1 and min_rest >= 0

// The stage that the controller is at for one reading, and the chillers that it runs.
pub data Decision { stage: Int, lineup: Lineup }

// What the earlier readings leave for this one. Those that `ran` were on in the reading before.
// Those that are `held` haven't finished their minimum run, and those `resting` their minimum rest.
pub data Past { ran: Lineup, held: Lineup, resting: Lineup }

pub const no_past = Past { ran: nobody, held: nobody, resting: nobody }

pub spec fn are_cues_of(cues: [Cue], study: Study) -> Bool {
  cues.size == study.size() and every at, cue in cues { is_cue_of(cue, study, at) }
}

spec fn is_cue_of(cue: Cue, study: Study, at: Int) -> Bool {
  (log, settings) = (study.log, study.settings)
  is_gap = facts.is_gap(log, settings, at)
  is_running = any chiller in 0..8 { facts.is_running(log, settings, chiller, at) }
  is_call_right = match cue.call {
    :gap => is_gap
    :stopped => not is_gap and not is_running
    :load(load) => not is_gap and is_running and load == facts.load(log, settings, at)
  }

  is_call_right and every chiller in 0..8 {
    cue.out.has(chiller) == facts.is_out(log, settings, chiller, at)
      and cue.due_out.has(chiller) == facts.is_due_out(log, settings, chiller, at)
  }
}

pub fn cues_of(study: Study) -> List<Cue> {
  claim are_cues_of(result, study)

  List.filled_by(study.size(), at => cue_at(study, at))
}

fn cue_at(study: Study, at: Int) -> Cue {
  claim is_cue_of(result, study, at)

  proof due_out_by_minutes(study, at)
  (outages, begins) = (study.settings.outages, study.log.minute_at(at))
  Cue {
    call: match study.history.snapshots[at] {
      none => :gap
      some(known) => if known.running == nobody { :stopped } else { :load(known.demand.load) }
    },
    out: out_of_service(outages, begins, study.log.minute_at(at + 1)),
    due_out: out_of_service(outages, begins, study.log.minute_at(at + study.min_run())),
  }
}

pub spec fn Controller.is_for(self, study: Study) -> Bool {
  @min_run == study.min_run()
    and @min_rest == study.log.readings_in(study.settings.min_rest_minutes)
    and @ratings.size == study.log.chillers.size
    and every chiller, rating in @ratings { rating == study.settings.capacities.get(chiller) }
}

pub fn Controller.of(study: Study) -> Controller {
  claim result.is_for(study)

  ratings = study.history.fleet.curves.map(curve => curve.capacity)
  min_rest = study.log.readings_in(study.settings.min_rest_minutes)
  Controller { ratings, min_run: study.min_run(), min_rest }
}

pub spec fn is_on(decisions: [Decision], chiller: Int, at: Int) -> Bool {
  0 <= at < decisions.size and decisions[at].lineup.has(chiller)
}

// A run begins here, whether or not that's counted as a start.
pub spec fn begins_run(decisions: [Decision], chiller: Int, at: Int) -> Bool {
  is_on(decisions, chiller, at) and not is_on(decisions, chiller, at - 1)
}

// The chiller comes to this reading running, and hasn't finished its minimum run.
pub spec fn Controller.holds(self, decisions: [Decision], chiller: Int, at: Int) -> Bool {
  chiller < @ratings.size
    and is_on(decisions, chiller, at - 1)
    and any from in at - @min_run + 1..at { begins_run(decisions, chiller, from) }
}

spec fn Controller.held_among(self, decisions: [Decision], at: Int, count: Int) -> Lineup {
  require 0 <= count <= 8
  claim every chiller in 0..8 {
    result.has(chiller) == (chiller < count and @holds(decisions, chiller, at))
  }

  if count == 0 { return nobody }
  others = @held_among(decisions, at, count - 1)
  if @holds(decisions, count - 1, at) { others.plus(count - 1) } else { others }
}

// The chiller comes to this reading stopped, and ran too recently to have finished its rest.
pub spec fn Controller.rests(self, decisions: [Decision], chiller: Int, at: Int) -> Bool {
  chiller < @ratings.size
    and not is_on(decisions, chiller, at - 1)
    and any ran in at - @min_rest..at { is_on(decisions, chiller, ran) }
}

spec fn Controller.resting_among(self, decisions: [Decision], at: Int, count: Int) -> Lineup {
  require 0 <= count <= 8
  claim every chiller in 0..8 {
    result.has(chiller) == (chiller < count and @rests(decisions, chiller, at))
  }

  if count == 0 { return nobody }
  others = @resting_among(decisions, at, count - 1)
  if @rests(decisions, count - 1, at) { others.plus(count - 1) } else { others }
}

spec fn Controller.past_at(self, decisions: [Decision], at: Int) -> Past {
  require 0 <= at <= decisions.size

  Past {
    ran: if at == 0 { nobody } else { decisions[at - 1].lineup },
    held: @held_among(decisions, at, 8),
    resting: @resting_among(decisions, at, 8),
  }
}

// The decision follows from its own cue and the decisions before it, and from nothing else.
spec fn Controller.gives_decision(
  self,
  staging: Staging,
  cue: Cue,
  decisions: [Decision],
  at: Int,
) -> Bool {
  require 0 <= at < decisions.size

  last_stage = if at == 0 { 0 } else { decisions[at - 1].stage }
  past = @past_at(decisions, at)
  @decide(staging, last_stage, past, cue) returns _
    and @decide(staging, last_stage, past, cue) == decisions[at]
}

pub spec fn Controller.gives(self, staging: Staging, cues: [Cue], decisions: [Decision]) -> Bool {
  decisions.size == cues.size
    and every at, cue in cues { @gives_decision(staging, cue, decisions, at) }
}

pub fn Controller.follow(self, staging: Staging, cues: [Cue]) -> List<Decision> {
  claim @gives(staging, cues, result)

  var memory = Memory {}
  for at, cue in cues {
    invariant @gives(staging, cues[..at], memory.decisions) and @has_timed(memory)

    decision = @decide(staging, memory.last.stage, @recall(memory), cue)
    proof gives_one_more(self, staging, cues, memory.decisions, decision)
    @remember(edit memory, decision)
  }

  memory.decisions
}

// The decisions so far, with two timers for each chiller that save looking back through them. Its
// minimum run ends just before the reading in `free_from`, and its rest just before the one in
// `rested_from`.
data Memory {
  decisions: List<Decision> = [],
  last: Decision = Decision { stage: 0, lineup: nobody },
  free_from: [Int; 8] = [0; 8],
  rested_from: [Int; 8] = [0; 8],
}

fn Controller.recall(self, memory: Memory) -> Past {
  proved require @has_timed(memory)
  claim result == @past_at(memory.decisions, memory.decisions.size)

  (at, ran) = (memory.decisions.size, memory.last.lineup)
  var held = nobody, resting = nobody
  for chiller in 0..@ratings.size {
    invariant every each in 0..8 {
      held.has(each) == (each < chiller and @holds(memory.decisions, each, at))
        and resting.has(each) == (each < chiller and @rests(memory.decisions, each, at))
    }

    if at < memory.free_from[chiller] and ran.has(chiller) { held = held.plus(chiller) }
    if at < memory.rested_from[chiller] and not ran.has(chiller) { resting = resting.plus(chiller) }
  }

  proof same_members(held, @held_among(memory.decisions, at, 8))
  proof same_members(resting, @resting_among(memory.decisions, at, 8))
  Past { ran, held, resting }
}

fn Controller.remember(self, edit memory: Memory, decision: Decision) {
  proved require @has_timed(memory)
  claim @has_timed(memory) and memory.decisions == old memory.decisions + [decision]

  at = memory.decisions.size
  for chiller in 0..@ratings.size {
    if not decision.lineup.has(chiller) { continue }
    if not memory.last.lineup.has(chiller) { memory.free_from[chiller] = at + @min_run }
    memory.rested_from[chiller] = at + 1 + @min_rest
  }

  memory.decisions.push(decision)
  memory.last = decision
}

fn Controller.decide(self, staging: Staging, last_stage: Int, past: Past, cue: Cue) -> Decision {
  match cue.call {
    :gap => Decision { stage: last_stage, lineup: past.ran.without(cue.out) }
    :stopped => Decision { stage: 0, lineup: past.held }
    :load(load) => {
      stage = staging.stage_after(last_stage, load)
      barred = cue.out.along_with(cue.due_out.without(past.ran))
      Decision { stage, lineup: @lineup_for(staging.chillers_at(stage), barred, past, load) }
    }
  }
}

// Any chiller that isn't `barred` is available, even if it's resting.
pub fn Controller.lineup_for(
  self,
  wanted: Lineup,
  barred: Lineup,
  past: Past,
  load: Int,
) -> Lineup {
  claim every chiller in 0..8 {
    if past.held.has(chiller) {
      result.has(chiller)
    } else if barred.has(chiller) {
      not result.has(chiller)
    } else if wanted.has(chiller) and not past.resting.has(chiller) {
      result.has(chiller)
    }
  }

  claim @rating_of(result) >= load
    or every chiller in 0..@ratings.size { result.has(chiller) or barred.has(chiller) }

  // A rest is only cut short once every other available chiller is on or resting, and for a load
  // that the others don't cover.
  claim every chiller, rating in @ratings {
    if result.has(chiller) and past.resting.has(chiller) and not past.held.has(chiller) {
      @rating_of(result) - rating < load and every other in 0..@ratings.size {
        result.has(other) or barred.has(other) or past.resting.has(other)
      }
    }
  }

  // The stage's unavailable chillers are replaced first, and then those that are only resting.
  only_resting = past.resting.without(barred)
  ready = everybody.without(barred).without(past.resting)
  var lineup = wanted.among(ready)
  lineup = @made_up(lineup, wanted.without(only_resting).size(), ready)
  lineup = @made_up(lineup, wanted.size(), past.ran.among(ready))
  lineup = @made_up(lineup, wanted.size(), ready)

  lineup = lineup.along_with(past.held)
  for chiller in 0..@ratings.size {
    invariant every each in 0..chiller { lineup.has(each) or not ready.has(each) }

    if @rating_of(lineup) >= load { return lineup }
    if ready.has(chiller) { lineup = lineup.plus(chiller) }
  }

  @cutting_rests(lineup, only_resting.without(past.held), load)
}

// Adds spares, in the log's order, until the lineup has this size.
fn Controller.made_up(self, lineup: Lineup, size: Int, spares: Lineup) -> Lineup {
  claim every chiller in 0..8 {
    result.has(chiller) == lineup.has(chiller) or (result.has(chiller) and spares.has(chiller))
  }

  var more = lineup
  for chiller in 0..@ratings.size {
    if more.size() >= size { break }
    if spares.has(chiller) { more = more.plus(chiller) }
  }

  more
}

// Meeting the load comes before a rest, so this adds each resting chiller that it can't do without.
fn Controller.cutting_rests(self, lineup: Lineup, resting: Lineup, load: Int) -> Lineup {
  claim every chiller in 0..8 {
    resting.has(chiller) or result.has(chiller) == lineup.has(chiller)
  }

  claim @rating_of(result) >= load or result == lineup.along_with(resting)
  claim every chiller, rating in @ratings {
    if resting.has(chiller) and result.has(chiller) { @rating_of(result) - rating < load }
  }

  var kept = lineup.along_with(resting)
  for chiller in reverse 0..@ratings.size {
    invariant every each in chiller + 1..@ratings.size {
      if resting.has(each) and kept.has(each) { @rating_of(kept) - @ratings[each] < load }
    }

    fewer = kept.without(nobody.plus(chiller))
    proof rating_without(self, kept, fewer, chiller, @ratings.size)
    if resting.has(chiller) and @rating_of(fewer) >= load { kept = fewer }
  }

  kept
}

pub fn Controller.rating_of(self, lineup: Lineup) -> Int {
  claim result
    == range_list(0, @ratings.size).sum(each => if lineup.has(each) { @ratings[each] } else { 0 })

  var total = 0
  for chiller, rating in @ratings {
    if lineup.has(chiller) { total += rating }
  }

  total
}
