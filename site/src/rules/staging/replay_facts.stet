// What each reading of a replay counts for, put plainly for claims to use. None of this is ever
// run.
import ./controller { Controller, Decision, begins_run }
import ../fleet { Fleet }
import ../history { History, Snapshot }
import ../lineup { Lineup }
import ../starts { is_start }
import ../study { is_unseen }

pub spec fn is_at_stage(history: History, decisions: [Decision], at: Int, stage: Int) -> Bool {
  history.snapshots.get(at) is some(some(_)) and decisions.get(at)?.stage == stage
}

pub spec fn is_priced_at(history: History, decisions: [Decision], at: Int) -> Bool {
  history.snapshots.get(at) is some(some(known))
    and decisions.get(at) is some(decision)
    and is_priced(history.fleet, known, decision.lineup)
}

pub spec fn saved_at(history: History, decisions: [Decision], at: Int) -> Int {
  some(some(known)) = history.snapshots.get(at) else return 0
  decision = decisions.get(at) else return 0
  worth(history.fleet, known, decision.lineup)
}

pub spec fn is_priced(fleet: Fleet, known: Snapshot, lineup: Lineup) -> Bool {
  lineup == known.running or (known.baseline is not none and fleet.can_serve(lineup, known.demand))
}

pub spec fn worth(fleet: Fleet, known: Snapshot, lineup: Lineup) -> Int {
  if lineup == known.running or not is_priced(fleet, known, lineup) { return 0 }
  (known.baseline else 0)
    - range_list(0, fleet.curves.size).sum(chiller => fleet.draw(lineup, known.demand, chiller))
}

// Into, inside and out of a gap or its own isolation, a chiller starts just when the log starts it.
pub spec fn counts_as_start(
  history: History,
  decisions: [Decision],
  chiller: Int,
  at: Int,
) -> Bool {
  0 <= chiller < history.states.size
    and 1 <= at < history.snapshots.size
    and if is_unseen(history, chiller, at - 1) or is_unseen(history, chiller, at) {
      is_start(history.states[chiller], at)
    } else {
      begins_run(decisions, chiller, at)
    }
}

pub spec fn falls_short(
  history: History,
  controller: Controller,
  decisions: [Decision],
  at: Int,
) -> Bool {
  history.snapshots.get(at) is some(some(known))
    and decisions.get(at) is some(decision)
    and known.demand.load > range_list(0, controller.ratings.size).sum(each => {
      if decision.lineup.has(each) { controller.ratings[each] } else { 0 }
    })
}
