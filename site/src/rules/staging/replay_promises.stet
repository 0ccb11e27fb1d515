// The rules for a table's replay, from end to end: in the log's own readings and the engineer's own
// settings.
import ./controller {
  Controller, Decision, begins_run, is_on, decisions_have_no_hindsight, decisions_keep_min_run,
  decisions_keep_rests, decisions_meet_the_load, decisions_respect_outages,
  decisions_run_their_stage,
}
import ../facts
import ../fleet { Fleet }
import ../history { Snapshot, credit_is_its_own }
import ../lineup { Lineup, same_members }
import ../price { price }
import ./replay { StagingReplay }
import ./replay_facts { counts_as_start, is_priced, saved_at, worth }
import ./stages { Staging }
import ../study { Study }

// Both logs have a gap here, or they have the same load with the same chillers running.
spec fn agree_at(one: Study, other: Study, at: Int) -> Bool {
  facts.is_gap(one.log, one.settings, at) == facts.is_gap(other.log, other.settings, at)
    and (facts.is_gap(one.log, one.settings, at)
      or (facts.load(one.log, one.settings, at) == facts.load(other.log, other.settings, at)
        and every chiller in 0..8 {
          facts.is_running(one.log, one.settings, chiller, at)
            == facts.is_running(other.log, other.settings, chiller, at)
        }))
}

spec fn agree_until(one: Study, other: Study, until: Int) -> Bool {
  one.settings == other.settings
    and one.log.chillers.size == other.log.chillers.size
    and one.log.first_minute == other.log.first_minute
    and one.log.interval == other.log.interval
    and 0 <= until <= min(one.size(), other.size())
    and every at in 0..until { agree_at(one, other, at) }
}

// Whatever two logs have from `until` on, and whatever is learned from it, the replays run the same
// before then.
pub proof fn replays_have_no_hindsight(
  one: Study,
  replay: StagingReplay,
  other: Study,
  other_replay: StagingReplay,
  staging: Staging,
  until: Int,
) {
  require replay.follows(one, staging) and other_replay.follows(other, staging)
  require agree_until(one, other, until)
  claim every at in 0..until { replay.decisions[at] == other_replay.decisions[at] }

  prove identical(replay.controller, other_replay.controller)
  prove every at in 0..until { replay.cues[at] == other_replay.cues[at] } by {
    same_members(replay.cues[at].out, other_replay.cues[at].out)
    same_members(replay.cues[at].due_out, other_replay.cues[at].due_out)
  }

  decisions_have_no_hindsight(
    replay.controller, staging, replay.cues, replay.decisions, other_replay.cues,
    other_replay.decisions, until,
  )
}

// This holds in gaps too, and even where the log ran the chiller.
pub proof fn replays_respect_outages(
  study: Study,
  staging: Staging,
  replay: StagingReplay,
  chiller: Int,
  at: Int,
) {
  require replay.follows(study, staging)
  require 0 <= chiller < study.log.chillers.size and 0 <= at < study.size()
  claim not (is_on(replay.decisions, chiller, at)
    and facts.is_out(study.log, study.settings, chiller, at))

  decisions_respect_outages(
    study, replay.controller, staging, replay.cues, replay.decisions, chiller, at,
  )
}

// A chiller is still on until its minimum time is over, or else the log is.
pub proof fn replays_cut_no_run_short(
  study: Study,
  staging: Staging,
  replay: StagingReplay,
  chiller: Int,
  from: Int,
  at: Int,
) {
  require replay.follows(study, staging)
  require 0 <= chiller < study.log.chillers.size and begins_run(replay.decisions, chiller, from)
  require from <= at < study.size()
    and (at - from) * study.log.interval < study.settings.min_run_minutes
  claim is_on(replay.decisions, chiller, at)

  decisions_keep_min_run(
    study, replay.controller, staging, replay.cues, replay.decisions, chiller, from, at,
  )
}

// If the ratings fall short, each chiller that's left off is out, or couldn't finish a new run.
pub proof fn replays_meet_the_load(study: Study, staging: Staging, replay: StagingReplay, at: Int) {
  spec log = study.log

  require replay.follows(study, staging)
  require 0 <= at < study.size() and not facts.is_gap(log, study.settings, at)

  spec decisions = replay.decisions
  spec rating = range_list(0, log.chillers.size).sum(chiller => {
    if is_on(decisions, chiller, at) { study.settings.capacities[chiller] } else { 0 }
  })

  claim rating >= facts.load(log, study.settings, at) or every chiller in 0..log.chillers.size {
    is_on(decisions, chiller, at)
      or facts.is_out(log, study.settings, chiller, at)
      or (not is_on(decisions, chiller, at - 1)
        and facts.is_due_out(log, study.settings, chiller, at))
  }

  decisions_meet_the_load(replay.controller, staging, replay.cues, decisions, at)
  prove rating == range_list(0, replay.controller.ratings.size).sum(chiller => {
    if decisions[at].lineup.has(chiller) { replay.controller.ratings[chiller] } else { 0 }
  })

  prove if replay.cues[at].call is :stopped { facts.load(log, study.settings, at) == 0 }
}

// The replay has the chiller stopped, and it has been for fewer minutes than the minimum rest.
spec fn is_resting(study: Study, decisions: [Decision], chiller: Int, at: Int) -> Bool {
  not is_on(decisions, chiller, at - 1) and any ran in 0..at {
    is_on(decisions, chiller, ran)
      and (at - ran - 1) * study.log.interval < study.settings.min_rest_minutes
  }
}

spec fn is_on_or_excused(study: Study, decisions: [Decision], chiller: Int, at: Int) -> Bool {
  is_on(decisions, chiller, at)
    or is_resting(study, decisions, chiller, at)
    or facts.is_out(study.log, study.settings, chiller, at)
    or (not is_on(decisions, chiller, at - 1)
      and facts.is_due_out(study.log, study.settings, chiller, at))
}

proof fn rests_by_minutes(study: Study, controller: Controller, decisions: [Decision], at: Int) {
  require controller.is_for(study)
  claim every chiller in 0..study.log.chillers.size {
    controller.rests(decisions, chiller, at) == is_resting(study, decisions, chiller, at)
  }
}

// A chiller is restarted before its rest is over only if the ratings would fall short without it,
// and every other that's available and rested is already on.
pub proof fn replays_cut_a_rest_only_for_the_load(
  study: Study,
  staging: Staging,
  replay: StagingReplay,
  chiller: Int,
  at: Int,
) {
  spec log = study.log
  spec decisions = replay.decisions

  require replay.follows(study, staging)
  require 0 <= chiller < log.chillers.size and 0 <= at < study.size()
  require is_on(decisions, chiller, at) and is_resting(study, decisions, chiller, at)

  spec rating = range_list(0, log.chillers.size).sum(each => {
    if is_on(decisions, each, at) { study.settings.capacities[each] } else { 0 }
  })

  claim not facts.is_gap(log, study.settings, at)
  claim rating - study.settings.capacities[chiller] < facts.load(log, study.settings, at)
  claim every other in 0..log.chillers.size { is_on_or_excused(study, decisions, other, at) }

  rests_by_minutes(study, replay.controller, decisions, at)
  decisions_keep_rests(replay.controller, staging, replay.cues, decisions, chiller, at)
  prove rating == range_list(0, replay.controller.ratings.size).sum(each => {
    if decisions[at].lineup.has(each) { replay.controller.ratings[each] } else { 0 }
  })
}

// So a rest never keeps a stage's own chiller off for longer than it lasts, and one of 0 never
// does.
pub proof fn replays_run_their_stage(
  study: Study,
  staging: Staging,
  replay: StagingReplay,
  chiller: Int,
  at: Int,
) {
  require replay.follows(study, staging)
  require 0 <= chiller < study.log.chillers.size and 0 <= at < study.size()
  require not facts.is_gap(study.log, study.settings, at)
  require staging.stages.get(replay.decisions[at].stage - 1) is some(stage)
    and stage.chillers.has(chiller)
  claim is_on_or_excused(study, replay.decisions, chiller, at)
  claim if study.settings.min_rest_minutes == 0 {
    not is_resting(study, replay.decisions, chiller, at)
  }

  decisions_run_their_stage(replay.controller, staging, replay.cues, replay.decisions, chiller, at)
}

// The price that the replay shares with the alternative is just what a reading counts for here.
pub proof fn prices_are_what_readings_are_worth(fleet: Fleet, known: Snapshot, lineup: Lineup) {
  claim (price(fleet, known, lineup) is not none) == is_priced(fleet, known, lineup)
  claim (price(fleet, known, lineup) else 0) == worth(fleet, known, lineup)
}

// A reading counts either way only if each chiller that the replay runs was really seen near its
// share, in the same weather. None counts in a gap or where it's faulty.
pub proof fn replays_save_only_where_observed(
  study: Study,
  replay: StagingReplay,
  chiller: Int,
  at: Int,
) {
  spec log = study.log

  require 0 <= chiller < log.chillers.size and 0 <= at < study.size()
  require saved_at(study.history, replay.decisions, at) != 0
    and is_on(replay.decisions, chiller, at)

  claim not facts.is_gap(log, study.settings, at) and not facts.is_faulty(log, study.settings, at)
  claim if study.history.snapshots[at] is some(known) {
    share = study.history.fleet.shares(replay.decisions[at].lineup, known.demand.load)[chiller]
    any seen in 0..log.size() {
      facts.is_running(log, study.settings, chiller, seen)
        and facts.band(log, seen) == facts.band(log, at)
        and (facts.cooling(log, chiller, seen) - share).abs() * 40
          < study.settings.capacities[chiller]
    }
  }

  snapshot = study.history.snapshots[at] else return
  spec shares = study.history.fleet.shares(replay.decisions[at].lineup, snapshot.demand.load)
  credit_is_its_own(
    log,
    study.settings,
    study.history,
    chiller,
    shares[chiller],
    snapshot.demand.band,
  )
}

// A chiller that's unknown in one reading is never counted as starting in that reading or the next.
pub proof fn replays_count_no_gap_as_a_start(
  study: Study,
  replay: StagingReplay,
  chiller: Int,
  at: Int,
) {
  require counts_as_start(study.history, replay.decisions, chiller, at)
  claim every near in at - 1..=at {
    not facts.is_unknown(study.log, study.settings, chiller, near)
  }
}
