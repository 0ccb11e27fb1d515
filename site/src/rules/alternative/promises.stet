// The rules for an alternative, from end to end: in the log's own readings and the engineer's own
// settings, with none of the figures that are worked out on the way.
import ../facts
import ../lineup { Lineup }
import ./min_run { filling_keeps_min_run, is_as_logged, is_whole_run, keeps_min_run }
import ./plan { Plan, logged_lineups }
import ../study { Study }

// The page shows the study's own plan, and those that a threshold's replay makes.
pub proof fn own_plan_is_allowed(study: Study) { claim study.allows(study.plan) }

// The plan runs a chiller that the log shows stopped, or stops one that it shows running.
spec fn differs(study: Study, plan: Plan, at: Int) -> Bool {
  not facts.is_gap(study.log, study.settings, at) and any chiller in 0..study.log.chillers.size {
    plan.lineups.get(at)?.has(chiller) != facts.is_running(study.log, study.settings, chiller, at)
  }
}

pub proof fn changes_meet_the_load(study: Study, plan: Plan, at: Int) {
  require study.allows(plan) and 0 <= at < study.size() and differs(study, plan, at)

  claim facts.load(study.log, study.settings, at)
    <= range_list(0, study.log.chillers.size).sum(chiller => {
      if plan.lineups[at].has(chiller) { study.settings.capacities[chiller] } else { 0 }
    })

  snapshot = study.history.snapshots[at] else return
  spec fleet = study.history.fleet
  prove fleet.can_serve(plan.lineups[at], snapshot.demand)
  prove fleet.capacity(plan.lineups[at]) == range_list(0, study.log.chillers.size).sum(chiller => {
    if plan.lineups[at].has(chiller) { study.settings.capacities[chiller] } else { 0 }
  })
}

pub proof fn changes_respect_outages(study: Study, plan: Plan, at: Int) {
  require study.allows(plan) and 0 <= at < study.size() and differs(study, plan, at)

  claim every chiller in 0..study.log.chillers.size {
    not (plan.lineups[at].has(chiller) and facts.is_out(study.log, study.settings, chiller, at))
  }
}

// Even where it follows the log, no plan uses an isolated chiller. Nor does one start, in the log
// or in any plan, as it goes or as it comes back.
pub proof fn isolated_chillers_never_run_or_start(study: Study, plan: Plan, chiller: Int, at: Int) {
  require study.allows(plan) and 0 <= at < study.size()
  require facts.is_isolated(study.log, study.settings, chiller, at)

  claim not plan.lineups[at].has(chiller)
  claim every near in at..=at + 1 {
    not facts.is_start(study.log, study.settings, chiller, near)
      and not study.history.starts_under(plan.lineups, chiller, near)
  }
}

pub proof fn changes_keep_clear_of_bad_data(study: Study, plan: Plan, at: Int) {
  require study.allows(plan) and 0 <= at < study.size() and differs(study, plan, at)

  claim not facts.is_faulty(study.log, study.settings, at)
  claim at == 0 or not facts.is_gap(study.log, study.settings, at - 1)
  claim at + 1 == study.size() or not facts.is_gap(study.log, study.settings, at + 1)
}

pub proof fn runs_last_their_minutes(study: Study, plan: Plan, chiller: Int, from: Int, to: Int) {
  require study.allows(plan) and 0 <= chiller < study.log.chillers.size
  require is_whole_run(plan.lineups, chiller, from, to)

  claim (to - from) * study.log.interval >= study.settings.min_run_minutes
    or is_as_logged(plan.lineups, logged_lineups(study.history.snapshots), chiller, from, to)
}

// Take anything at all that may have run in the gaps, and have the plan do the same there. It still
// has no short run, but for one that really happened and that it leaves alone.
pub proof fn gaps_hide_no_short_runs(
  study: Study,
  plan: Plan,
  truth: [Lineup],
  filled: [Lineup],
  chiller: Int,
) {
  require study.allows(plan) and 0 <= chiller < study.log.chillers.size
  require truth.size == filled.size == study.size()
  require every at, snapshot in study.history.snapshots {
    if snapshot is some(known) {
      truth[at] == known.running and filled[at] == plan.lineups[at]
    } else {
      filled[at] == truth[at]
    }
  }

  claim keeps_min_run(filled, truth, chiller, study.min_run())

  spec logged = logged_lineups(study.history.snapshots)
  spec gaps = study.history.snapshots.map(snapshot => snapshot is none)
  filling_keeps_min_run(filled, truth, plan.lineups, logged, gaps, chiller, study.min_run())
}

// However the baseline is chosen, a saving is never more than the meters show was used, and there's
// none in a gap.
pub proof fn savings_were_really_spent(study: Study, plan: Plan, at: Int) {
  require study.allows(plan) and 0 <= at < study.size()

  claim plan.savings[at]
    <= range_list(0, study.log.chillers.size).sum(chiller => facts.power(study.log, chiller, at))
  claim if facts.is_gap(study.log, study.settings, at) { plan.savings[at] == 0 }
}

// Whatever its meter does meanwhile, a chiller whose water has shown cooling ever since it was last
// seen running hasn't started again.
pub proof fn steady_cooling_has_no_start(study: Study, chiller: Int, from: Int, to: Int) {
  spec log = study.log

  require from < to and facts.is_running(log, study.settings, chiller, from)
  require every at in from + 1..to { facts.shows_cooling(log, study.settings, chiller, at) }

  claim not facts.is_start(log, study.settings, chiller, to)
}

// Whatever the water shows, no load that's added up or drawn is more than the running chillers
// could have delivered, each by its rating or else by its meter.
pub proof fn loads_are_possible(study: Study, at: Int) {
  spec log = study.log

  require 0 <= at < study.size()

  claim if study.history.snapshots[at] is some(known) {
    known.demand.load <= range_list(0, log.chillers.size).sum(chiller => {
      most = max(study.settings.capacities[chiller], 25 * facts.power(log, chiller, at))
      if known.running.has(chiller) { most } else { 0 }
    })
  }
}
