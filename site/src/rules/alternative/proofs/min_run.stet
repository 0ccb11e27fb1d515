// The steps from the runs in a plan to those that it has once its gaps are filled.
part of min_run

// The first reading of the run that this one is in, and the one after its last.
spec fn run_start(lineups: [Lineup], chiller: Int, at: Int) -> Int {
  claim result <= at and not is_on(lineups, chiller, result - 1)
  claim every each in result..at { is_on(lineups, chiller, each) }
  decreases at

  if is_on(lineups, chiller, at - 1) { run_start(lineups, chiller, at - 1) } else { at }
}

spec fn run_end(lineups: [Lineup], chiller: Int, at: Int) -> Int {
  claim result >= at and not is_on(lineups, chiller, result)
  claim every each in at..result { is_on(lineups, chiller, each) }
  decreases lineups.size - at

  if is_on(lineups, chiller, at) { run_end(lineups, chiller, at + 1) } else { at }
}

// A reading in one of the plan's runs is as logged, or else that run is long enough.
proof fn changes_are_in_long_runs(
  plan: [Lineup],
  logged: [Lineup],
  chiller: Int,
  least: Int,
  at: Int,
) {
  require plan.size == logged.size
    and keeps_min_run(plan, logged, chiller, least)
    and is_on(plan, chiller, at)

  spec from = run_start(plan, chiller, at)
  spec to = run_end(plan, chiller, at)
  claim is_whole_run(plan, chiller, from, to) and 0 <= from <= at < to <= plan.size
  claim to - from >= least or is_as_logged(plan, logged, chiller, from, to)
}

proof fn filled_runs_last(
  filled: [Lineup],
  truth: [Lineup],
  plan: [Lineup],
  logged: [Lineup],
  gaps: [Bool],
  chiller: Int,
  least: Int,
  from: Int,
  to: Int,
) {
  require fills_gaps(filled, truth, plan, logged, gaps)
    and keeps_min_run(plan, logged, chiller, least)
  require is_whole_run(filled, chiller, from, to) and to - from < least
  claim is_as_logged(filled, truth, chiller, from, to)

  // So any of the plan's runs that's inside this one is short too, and has to be as logged.
  prove not is_on(plan, chiller, from - 1) and not is_on(plan, chiller, to)
  prove every at in from..to {
    if not gaps[at] {
      plan[at] == logged[at]
        and (at > from or not is_on(logged, chiller, from - 1))
        and (at < to - 1 or not is_on(logged, chiller, to))
    }
  } by {
    changes_are_in_long_runs(plan, logged, chiller, least, at)
  }
}
