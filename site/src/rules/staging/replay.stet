// What a staging table would have done with a log: its energy, its starts and its shortfalls.
import ./controller { Controller, Cue, Decision, are_cues_of, cues_of }
import ../history { History }
import ../price { price }
import ./replay_facts { counts_as_start, falls_short, is_at_stage, is_priced_at, saved_at }
import ./stages { Staging }
import ../study { Study, is_unseen }

// Gaps are left out. `saved` is a sum of watts, which is negative for a loss, and the others count
// readings.
pub data Account { readings: Int = 0, saved: Int = 0, unpriced: Int = 0 }

pub type StagingReplay {
  pub readonly decisions: List<Decision>,
  // There's one for each stage, from stage 0.
  pub readonly accounts: List<Account>,
  // There's a count for each chiller.
  pub readonly starts: List<Int>,
  // The readings at which the ratings didn't cover the load.
  pub readonly shortfall: Int,
  pub readonly controller: ProofOnly<Controller>,
  pub readonly cues: ProofOnly<List<Cue>>,
}

// Its decisions are those of a controller that has this study's settings and cues.
pub spec fn StagingReplay.follows(self, study: Study, staging: Staging) -> Bool {
  @controller.is_for(study)
    and are_cues_of(@cues, study)
    and @controller.gives(staging, @cues, @decisions)
}

// Each figure is the sum or the count of just the readings that it should have.
pub spec fn StagingReplay.adds_up(self, history: History, staging: Staging) -> Bool {
  positions = range_list(0, @decisions.size)
  @accounts.size == staging.stages.size + 1
    and (every stage, account in @accounts {
      account.is_for(stage, history, @decisions, @decisions.size)
    })
    and @starts.size == history.states.size
    and (every chiller, starts in @starts {
      starts == positions.count(at => counts_as_start(history, @decisions, chiller, at))
    })
    and @shortfall == positions.count(at => falls_short(history, @controller, @decisions, at))
}

// It has the stage's readings before `end`.
spec fn Account.is_for(
  self,
  stage: Int,
  history: History,
  decisions: [Decision],
  end: Int,
) -> Bool {
  positions = range_list(0, end)
  @readings == positions.count(at => is_at_stage(history, decisions, at, stage))
    and @unpriced == positions.count(
      at => is_at_stage(history, decisions, at, stage) and not is_priced_at(history, decisions, at)
    )
    and @saved == positions.sum(at => if is_at_stage(history, decisions, at, stage) {
      saved_at(history, decisions, at)
    } else {
      0
    })
}

pub fn StagingReplay.of(study: Study, staging: Staging) -> StagingReplay {
  claim result.follows(study, staging) and result.adds_up(study.history, staging)

  StagingReplay.along(study, cues_of(study), staging)
}

// This saves working the cues out again for each of many tables.
pub fn StagingReplay.along(study: Study, cues: [Cue], staging: Staging) -> StagingReplay {
  claim if are_cues_of(cues, study) { result.follows(study, staging) }
  claim result.adds_up(study.history, staging)

  controller = Controller.of(study)
  decisions = controller.follow(staging, cues)
  StagingReplay {
    accounts: accounts_of(study.history, decisions, staging.stages.size),
    starts: List.filled_by(
      study.duties.size,
      chiller => count_starts(study.history, decisions, chiller),
    ),
    shortfall: count_shortfall(study.history, controller, decisions),
    decisions,
    controller: proof_only(controller),
    cues: proof_only(cues),
  }
}

pub fn StagingReplay.saved(self) -> Int { @accounts.sum(account => account.saved) }

pub fn StagingReplay.unpriced(self) -> Int { @accounts.sum(account => account.unpriced) }

fn accounts_of(history: History, decisions: [Decision], stage_count: Int) -> List<Account> {
  claim result.size == stage_count + 1
  claim every stage, account in result { account.is_for(stage, history, decisions, decisions.size) }

  var accounts = List.filled(stage_count + 1, Account {})
  for at, decision in decisions {
    invariant every stage, account in accounts { account.is_for(stage, history, decisions, at) }

    known = history.snapshots[at] else continue
    edit account = accounts[decision.stage]
    account.readings += 1
    match price(history.fleet, known, decision.lineup) {
      some(saved) => account.saved += saved
      none => account.unpriced += 1
    }
  }

  accounts
}

// Unlike a plan, a replay needn't meet the log beside a gap, so there the log's own states count.
fn count_starts(history: History, decisions: [Decision], chiller: Int) -> Int {
  claim result
    == range_list(0, decisions.size).count(at => counts_as_start(history, decisions, chiller, at))

  logged = history.states[chiller]
  var starts = 0, was_seen = false
  for at, decision in decisions {
    invariant was_seen == (at > 0 and not is_unseen(history, chiller, at - 1))

    is_seen = history.snapshots[at] is not none and logged[at] != :unknown
    is_counted = if was_seen and is_seen {
      decision.lineup.has(chiller) and not decisions[at - 1].lineup.has(chiller)
    } else {
      at > 0 and logged[at - 1] == :off and logged[at] == :on
    }

    if is_counted { starts += 1 }
    was_seen = is_seen
  }

  starts
}

fn count_shortfall(history: History, controller: Controller, decisions: [Decision]) -> Int {
  claim result
    == range_list(0, decisions.size).count(at => falls_short(history, controller, decisions, at))

  var readings = 0
  for at, decision in decisions {
    known = history.snapshots[at] else continue
    if controller.rating_of(decision.lineup) < known.demand.load { readings += 1 }
  }

  readings
}
