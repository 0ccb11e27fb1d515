// The rule that an alternative never runs a chiller for less than the minimum time.
//
// A gap is listed as a lineup of nobody, so time that's lost in one never counts toward a run.
import ../lineup { Lineup, nobody }

part proofs/min_run

spec fn is_on(lineups: [Lineup], chiller: Int, at: Int) -> Bool {
  0 <= at < lineups.size and lineups[at].has(chiller)
}

pub spec fn is_whole_run(lineups: [Lineup], chiller: Int, from: Int, to: Int) -> Bool {
  from < to
    and not is_on(lineups, chiller, from - 1)
    and not is_on(lineups, chiller, to)
    and every at in from..to { is_on(lineups, chiller, at) }
}

// The log has this very run, and the plan changes nothing at all while it lasts.
pub spec fn is_as_logged(
  plan: [Lineup],
  logged: [Lineup],
  chiller: Int,
  from: Int,
  to: Int,
) -> Bool {
  is_whole_run(logged, chiller, from, to) and every at in from..to { plan[at] == logged[at] }
}

// A run may be short only where the plan offers no alternative to what really happened.
pub spec fn keeps_min_run(plan: [Lineup], logged: [Lineup], chiller: Int, least: Int) -> Bool {
  every from in 0..plan.size {
    every to in 0..=plan.size {
      if is_whole_run(plan, chiller, from, to) {
        to - from >= least or is_as_logged(plan, logged, chiller, from, to)
      }
    }
  }
}

pub fn check_min_run(plan: [Lineup], logged: [Lineup], chiller: Int, least: Int) -> Bool {
  require plan.size == logged.size
  claim result == keeps_min_run(plan, logged, chiller, least)

  var from = 0
  for to in 0..=plan.size {
    invariant 0 <= from <= to and not is_on(plan, chiller, from - 1)
    invariant every at in from..to { is_on(plan, chiller, at) }

    if to < plan.size and plan[to].has(chiller) { continue }
    if 0 < to - from < least and not is_untouched(plan, logged, chiller, from, to) { return false }
    from = to + 1
  }

  true
}

fn is_untouched(plan: [Lineup], logged: [Lineup], chiller: Int, from: Int, to: Int) -> Bool {
  plan[from..to] == logged[from..to]
    and (from == 0 or not logged[from - 1].has(chiller))
    and (to == logged.size or not logged[to].has(chiller))
}

// `truth` is what really ran, and `filled` is the plan with the truth put into its gaps. The plan
// meets the log on both sides of each one.
pub spec fn fills_gaps(
  filled: [Lineup],
  truth: [Lineup],
  plan: [Lineup],
  logged: [Lineup],
  gaps: [Bool],
) -> Bool {
  filled.size == truth.size == plan.size == logged.size == gaps.size and every at, is_gap in gaps {
    if is_gap {
      filled[at] == truth[at]
        and plan[at] == nobody
        and (at == 0 or plan[at - 1] == logged[at - 1])
        and (at + 1 == plan.size or plan[at + 1] == logged[at + 1])
    } else {
      filled[at] == plan[at] and truth[at] == logged[at]
    }
  }
}

pub proof fn filling_keeps_min_run(
  filled: [Lineup],
  truth: [Lineup],
  plan: [Lineup],
  logged: [Lineup],
  gaps: [Bool],
  chiller: Int,
  least: Int,
) {
  require fills_gaps(filled, truth, plan, logged, gaps)
    and keeps_min_run(plan, logged, chiller, least)
  claim keeps_min_run(filled, truth, chiller, least)

  prove every from in 0..filled.size {
    every to in 0..=filled.size {
      if is_whole_run(filled, chiller, from, to) and to - from < least {
        is_as_logged(filled, truth, chiller, from, to)
      }
    }
  } by {
    filled_runs_last(filled, truth, plan, logged, gaps, chiller, least, from, to)
  }
}
