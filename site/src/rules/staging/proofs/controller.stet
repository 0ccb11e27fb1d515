// What follows from the way that each decision is made.
part of controller

pub proof fn decisions_have_no_hindsight(
  controller: Controller,
  staging: Staging,
  cues: [Cue],
  decisions: [Decision],
  other_cues: [Cue],
  others: [Decision],
  until: Int,
) {
  require controller.gives(staging, cues, decisions)
    and controller.gives(staging, other_cues, others)
  require 0 <= until <= min(cues.size, other_cues.size)
  require every at in 0..until { cues[at] == other_cues[at] }
  claim every at in 0..until { decisions[at] == others[at] }

  if until == 0 { return }
  decisions_have_no_hindsight(controller, staging, cues, decisions, other_cues, others, until - 1)
  past_follows_from_earlier_decisions(controller, decisions, others, until - 1)
}

proof fn past_follows_from_earlier_decisions(
  controller: Controller,
  decisions: [Decision],
  others: [Decision],
  at: Int,
) {
  require 0 <= at <= min(decisions.size, others.size)
  require every earlier in 0..at { decisions[earlier] == others[earlier] }
  claim controller.past_at(decisions, at) == controller.past_at(others, at)

  prove every chiller in 0..8 {
    controller.holds(decisions, chiller, at) == controller.holds(others, chiller, at)
  }

  prove every chiller in 0..8 {
    controller.rests(decisions, chiller, at) == controller.rests(others, chiller, at)
  }
}

// The memory's last decision and its timers are those that its decisions give.
spec fn Controller.has_timed(self, memory: Memory) -> Bool {
  Memory { decisions, last, free_from, rested_from } = memory
  last == (decisions.last() else Decision { stage: 0, lineup: nobody })
    and (every chiller, free in free_from[..@ratings.size] {
      (free == 0 or begins_run(decisions, chiller, free - @min_run))
        and every from in 0..decisions.size {
          if begins_run(decisions, chiller, from) { from + @min_run <= free }
        }
    })
    and every chiller, rested in rested_from[..@ratings.size] {
      (rested == 0 or is_on(decisions, chiller, rested - @min_rest - 1))
        and every ran in 0..decisions.size {
          if is_on(decisions, chiller, ran) { ran + @min_rest < rested }
        }
    }
}

// A decision that's made from the ones before it leaves those as right as they were.
proof fn gives_one_more(
  controller: Controller,
  staging: Staging,
  cues: [Cue],
  decisions: [Decision],
  next: Decision,
) {
  spec at = decisions.size
  spec more = decisions + [next]

  require at < cues.size and controller.gives(staging, cues[..at], decisions)

  spec last_stage = decisions.last()?.stage else 0
  spec past = controller.past_at(decisions, at)

  require controller.decide(staging, last_stage, past, cues[at]) returns _
  require controller.decide(staging, last_stage, past, cues[at]) == next

  claim controller.gives(staging, cues[..at + 1], more)

  prove every each in 0..=at {
    controller.past_at(more, each) == controller.past_at(decisions, each)
  } by {
    past_follows_from_earlier_decisions(controller, more, decisions, each)
  }
}

// This is for the first `count` chillers.
proof fn rating_without(
  controller: Controller,
  lineup: Lineup,
  fewer: Lineup,
  chiller: Int,
  count: Int,
) {
  spec ratings = controller.ratings

  require 0 <= count <= ratings.size and 0 <= chiller < ratings.size
  require every each in 0..8 { fewer.has(each) == (lineup.has(each) and each != chiller) }

  spec lost = if chiller < count and lineup.has(chiller) { ratings[chiller] } else { 0 }
  claim range_list(0, count).sum(each => if fewer.has(each) { ratings[each] } else { 0 }) + lost
    == range_list(0, count).sum(each => if lineup.has(each) { ratings[each] } else { 0 })

  if count > 0 {
    rating_without(controller, lineup, fewer, chiller, count - 1)
  }
}

// An outage overlaps a minimum run just when it touches one of its readings.
proof fn due_out_by_minutes(study: Study, at: Int) {
  spec log = study.log
  spec begins = log.first_minute + at * log.interval
  spec ends = log.first_minute + (at + study.min_run()) * log.interval
  claim every chiller in 0..8 {
    facts.is_due_out(log, study.settings, chiller, at) == any outage in study.settings.outages {
      outage.chiller == chiller and outage.from < ends and begins < outage.to
    }
  }

  prove every outage in study.settings.outages {
    if outage.from < ends and begins < outage.to {
      during = max(at, (outage.from - log.first_minute).floor_div(log.interval))
      at <= during < at + study.min_run()
        and facts.is_out(log, study.settings, outage.chiller, during)
    }
  }
}

pub proof fn decisions_respect_outages(
  study: Study,
  controller: Controller,
  staging: Staging,
  cues: [Cue],
  decisions: [Decision],
  chiller: Int,
  at: Int,
) {
  require controller.is_for(study)
    and are_cues_of(cues, study)
    and controller.gives(staging, cues, decisions)
  require 0 <= chiller < controller.ratings.size and 0 <= at < decisions.size
  claim if is_on(decisions, chiller, at) or controller.holds(decisions, chiller, at) {
    not facts.is_out(study.log, study.settings, chiller, at)
  }

  prove every from in 0..decisions.size {
    if begins_run(decisions, chiller, from) { not cues[from].due_out.has(chiller) }
  } by {
    one_decision(controller, staging, cues[from], decisions, chiller, from)
  }

  one_decision(controller, staging, cues[at], decisions, chiller, at)
}

pub proof fn decisions_keep_min_run(
  study: Study,
  controller: Controller,
  staging: Staging,
  cues: [Cue],
  decisions: [Decision],
  chiller: Int,
  from: Int,
  at: Int,
) {
  require controller.is_for(study)
    and are_cues_of(cues, study)
    and controller.gives(staging, cues, decisions)
  require 0 <= chiller < controller.ratings.size and begins_run(decisions, chiller, from)
  require from <= at < min(from + controller.min_run, decisions.size)
  claim is_on(decisions, chiller, at)

  if at == from { return }
  decisions_keep_min_run(study, controller, staging, cues, decisions, chiller, from, at - 1)
  decisions_respect_outages(study, controller, staging, cues, decisions, chiller, at)
}

proof fn one_decision(
  controller: Controller,
  staging: Staging,
  cue: Cue,
  decisions: [Decision],
  chiller: Int,
  at: Int,
) {
  require 0 <= chiller < controller.ratings.size and 0 <= at < decisions.size
  require controller.gives_decision(staging, cue, decisions, at)

  spec is_held = controller.holds(decisions, chiller, at)
  claim if begins_run(decisions, chiller, at) { not cue.due_out.has(chiller) }
  claim if is_on(decisions, chiller, at) and not is_held { not cue.out.has(chiller) }
  claim if is_held and not cue.out.has(chiller) { is_on(decisions, chiller, at) }
}

pub proof fn decisions_meet_the_load(
  controller: Controller,
  staging: Staging,
  cues: [Cue],
  decisions: [Decision],
  at: Int,
) {
  require controller.gives(staging, cues, decisions) and 0 <= at < decisions.size

  spec rating = range_list(0, controller.ratings.size).sum(chiller => {
    if decisions[at].lineup.has(chiller) { controller.ratings[chiller] } else { 0 }
  })

  claim rating >= 0
  claim if cues[at].call is :load(load) and rating < load {
    every chiller in 0..controller.ratings.size {
      is_on(decisions, chiller, at)
        or cues[at].out.has(chiller)
        or (not is_on(decisions, chiller, at - 1) and cues[at].due_out.has(chiller))
    }
  }
}

pub proof fn decisions_keep_rests(
  controller: Controller,
  staging: Staging,
  cues: [Cue],
  decisions: [Decision],
  chiller: Int,
  at: Int,
) {
  require controller.gives(staging, cues, decisions) and 0 <= at < decisions.size
  require 0 <= chiller < controller.ratings.size
  require is_on(decisions, chiller, at) and controller.rests(decisions, chiller, at)

  spec rating = range_list(0, controller.ratings.size).sum(each => {
    if decisions[at].lineup.has(each) { controller.ratings[each] } else { 0 }
  })

  claim cues[at].call is :load(load) and rating - controller.ratings[chiller] < load
  claim every other in 0..controller.ratings.size {
    is_on(decisions, other, at)
      or controller.rests(decisions, other, at)
      or cues[at].out.has(other)
      or (not is_on(decisions, other, at - 1) and cues[at].due_out.has(other))
  }

  spec last_stage = if at == 0 { 0 } else { decisions[at - 1].stage }
  spec past = controller.past_at(decisions, at)
  prove controller.gives_decision(staging, cues[at], decisions, at)
  one_cut(controller, staging, last_stage, past, cues[at], decisions[at], chiller)
}

proof fn one_cut(
  controller: Controller,
  staging: Staging,
  last_stage: Int,
  past: Past,
  cue: Cue,
  decision: Decision,
  chiller: Int,
) {
  require controller.decide(staging, last_stage, past, cue) returns _
  require controller.decide(staging, last_stage, past, cue) == decision
  require 0 <= chiller < controller.ratings.size and decision.lineup.has(chiller)
  require past.resting.has(chiller) and not past.held.has(chiller) and not past.ran.has(chiller)
  claim cue.call is :load(load)
    and controller.rating_of(decision.lineup) - controller.ratings[chiller] < load
  claim every other in 0..controller.ratings.size {
    decision.lineup.has(other)
      or past.resting.has(other)
      or cue.out.has(other)
      or (cue.due_out.has(other) and not past.ran.has(other))
  }
}

pub proof fn decisions_run_their_stage(
  controller: Controller,
  staging: Staging,
  cues: [Cue],
  decisions: [Decision],
  chiller: Int,
  at: Int,
) {
  require controller.gives(staging, cues, decisions) and 0 <= at < decisions.size
  require 0 <= chiller < controller.ratings.size and cues[at].call is not :gap
  require staging.stages.get(decisions[at].stage - 1) is some(stage) and stage.chillers.has(chiller)
  claim is_on(decisions, chiller, at)
    or controller.rests(decisions, chiller, at)
    or cues[at].out.has(chiller)
    or (not is_on(decisions, chiller, at - 1) and cues[at].due_out.has(chiller))
}
