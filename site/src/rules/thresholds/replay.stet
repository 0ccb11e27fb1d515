// What other setpoints would have done at one threshold. The rules' numbers here are those that
// README.md gives under "A threshold's replay".
import ../alternative/plan { Plan, logged_lineups, saving }
import ../history { History, Snapshot }
import ../lineup { Lineup, nobody }
import ../study { Study }
import ./threshold { Threshold, find_switches }

// In kilowatts, the load below which the sequence steps down, and that above which it steps up.
pub data Setpoints { down: Int, up: Int }

pub data ThresholdReplay { switch_count: Int, rapid_count: Int, kilowatt_hours_saved: F64 }

pub fn ThresholdReplay.of(
  study: Study,
  threshold: Threshold,
  setpoints: Setpoints,
) -> ThresholdReplay {
  plan = plan_for(study, threshold, setpoints)
  switches = find_switches(study.history.snapshots, plan.lineups, study.min_run())
    .filter(switch => threshold.involves(switch.from) and threshold.involves(switch.to))
  ThresholdReplay {
    switch_count: switches.size,
    rapid_count: switches.count(switch => switch.is_rapid),
    kilowatt_hours_saved: study.log.kilowatt_hours(plan.savings.sum()),
  }
}

// This is an alternative like any other, so it follows the setpoints only as far as the load, the
// outages, the curves and the minimum run allow. The course only proposes, and Plan.approve
// decides.
pub fn plan_for(study: Study, threshold: Threshold, setpoints: Setpoints) -> Plan {
  claim study.allows(result)

  History { fleet, snapshots, .. } = study.history
  lineups = Course.of(study, threshold, setpoints).follow()
  Plan.approve(fleet, snapshots, lineups, study.min_run())
    else panic("the replay proposed a plan that breaks a rule")
}

// All that the replay needs to know of the log. Each list has an item for each reading.
data Course {
  smaller: Lineup,
  larger: Lineup,
  logged: List<Lineup>,
  // What the setpoints call for, which is none where the log ran neither of the two.
  wanted: List<Lineup?>,
  // Whether the other of the two may run in place of the one that was logged.
  may_trade: List<Bool>,
  min_run: Int,
}

fn Course.of(study: Study, threshold: Threshold, setpoints: Setpoints) -> Course {
  History { fleet, snapshots, .. } = study.history
  (smaller, larger, logged) = (threshold.smaller, threshold.larger, logged_lineups(snapshots))
  may_trade = List.filled_by(logged.size, at => {
    other = if logged[at] == smaller { larger } else { smaller }
    threshold.involves(logged[at]) and saving(fleet, snapshots, at, other) is not none
  })

  wanted = wanted_lineups(snapshots, threshold, setpoints)
  Course { smaller, larger, logged, wanted, may_trade, min_run: study.min_run() }
}

// Rule 1: the setpoints call for the larger lineup from a load above `up` until one below `down`.
fn wanted_lineups(
  snapshots: [Snapshot?],
  threshold: Threshold,
  setpoints: Setpoints,
) -> List<Lineup?> {
  var wishes = List<Lineup?>(), current: Lineup? = none
  for snapshot in snapshots {
    if snapshot is some(known) and threshold.involves(known.running) {
      load = known.demand.load
      current = if load > setpoints.up * 1000 {
        threshold.larger
      } else if load < setpoints.down * 1000 {
        threshold.smaller
      } else {
        current else known.running
      }
    } else {
      current = none
    }

    wishes.push(current)
  }

  wishes
}

// A step goes to the other of the two lineups. One that's held stays there for the minimum run.
type Move = stay | step | step_and_hold

// Why the replay might step at a reading, and the moves that it then tries, best first.
table Occasion | moves: [Move; 3] {
  // Rule 3: the setpoints call for a step, which is left out if it can't be held.
  called_for   | [:step_and_hold, :stay, :step]
  // Rule 4: the log agrees with the setpoints, so the step is taken even if it can't be held.
  agreed       | [:step_and_hold, :step, :stay]
  // Rule 5: no step is due, so one is taken only if staying is forbidden, and is held if it can be.
  not_due      | [:stay, :step_and_hold, :step]
  // Rule 5's exception: the log took that step as well, so it isn't held.
  only_logged  | [:stay, :step, :step_and_hold]
}

// The choice at a reading where the log ran one of the two lineups.
data Fork { current: Lineup, other: Lineup, occasion: Occasion, needs_hold: Bool }

fn Course.fork_at(self, here: Visit) -> Fork {
  at = here.place.at
  logged = @logged[at]

  // Rule 2: where the log comes back to one of the two, the replay sets out from that one.
  is_arrival = at == 0 or @wanted[at - 1] is none
  current = if is_arrival { logged } else { here.place.lineup }
  other = if current == @smaller { @larger } else { @smaller }
  is_logs_step = logged == other and @logged[at - 1] == current

  occasion: Occasion = if @wanted[at] != other {
    if is_logs_step { :only_logged } else { :not_due }
  } else if logged == other {
    :agreed
  } else {
    if at < here.held_until { :not_due } else { :called_for }
  }

  // A run that the replay starts by itself has to last the minimum time, so an unheld step would
  // get no further than a held one. Not trying it keeps the dead ends few.
  starts_a_chiller = other.without(current) != nobody
  Fork {
    current,
    other,
    occasion,
    needs_hold: starts_a_chiller and not is_arrival and not is_logs_step,
  }
}

// Where the best move leads that breaks no rule, and isn't known to be a dead end.
fn Course.next_visit(self, here: Visit, dead_ends: Set<Place>) -> Visit? {
  at = here.place.at
  logged = try @logged.get(at)

  // Rule 2: where the log ran neither of the two, the replay keeps to it.
  if @wanted[at] is none {
    place = try @run(here.place, logged, @end_at(at, later => @logged[later] != logged))
    return if dead_ends.has(place) { none } else { Visit { place, held_until: 0 } }
  }

  fork = @fork_at(here)
  for move in fork.occasion.moves {
    found = match move {
      :stay => @run(here.place, fork.current, at + 1)
      :step => if fork.needs_hold { none } else { @run(here.place, fork.other, at + 1) }
      :step_and_hold => @run(here.place, fork.other, @end_of_hold(at))
    }

    place = found else continue
    if dead_ends.has(place) { continue }
    return Visit { place, held_until: if move == :stay { here.held_until } else { at + @min_run } }
  }

  none
}

// Rule 3: a hold just ends where the log goes on to a third lineup. It doesn't end at a stop or a
// gap, where neither of the two may run, so no step can be held through one.
fn Course.end_of_hold(self, from: Int) -> Int {
  @end_at(from, at => @wanted[at] is none and @logged[at] != nobody)
}

// A run that hasn't yet lasted the minimum time. If nothing has differed from the log since both
// began it, it may end where the log's does.
data YoungRun { chiller: Int, from: Int, is_as_logged: Bool }

// All that the rules need to know of the readings before `at`, the last of which ran this lineup.
data Place { at: Int, lineup: Lineup, young: List<YoungRun> }

data Visit { place: Place, held_until: Int }

// Unlike the search for the alternative, this never weighs a step against what comes later. It
// only goes back on a move if every way on from there would break a rule, so a step that rule 5
// forces comes as late as it can.
fn Course.follow(self) -> List<Lineup> {
  var trail: List<Visit> = [
    Visit { place: Place { at: 0, lineup: nobody, young: [] }, held_until: 0 },
  ]
  var dead_ends = Set<Place>()
  loop {
    here = trail.last() else panic("the log can always be followed")
    if here.place.at == @logged.size and here.place.young.all(run => run.is_as_logged) { break }
    if @next_visit(here, dead_ends) is some(next) {
      trail.push(next)
    } else {
      dead_ends.add(here.place)
      _ = trail.pop()
    }
  }

  var lineups = List<Lineup>()
  for visit in trail {
    lineups.grow_by(visit.place.at - lineups.size, visit.place.lineup)
  }

  lineups
}

// The end of a minimum run that begins here, unless the log ends or a reading cuts it short.
fn Course.end_at(self, from: Int, is_cut: fn(Int) -> Bool) -> Int {
  var end = from + 1
  while end < min(from + @min_run, @logged.size) and not is_cut(end) { end += 1 }
  end
}

// Runs this lineup until just before `end`, or gives none if that breaks a rule.
fn Course.run(self, place: Place, lineup: Lineup, end: Int) -> Place? {
  var is_as_logged = true
  for at in place.at..end {
    if lineup == @logged[at] { continue }
    if not @may_trade[at] { return none }
    is_as_logged = false
  }

  var young = List<YoungRun>()
  for run in place.young {
    if lineup.has(run.chiller) {
      young.push(YoungRun { ..run, is_as_logged: run.is_as_logged and is_as_logged })
    } else if not run.is_as_logged or @logged[place.at].has(run.chiller) {
      return none
    }
  }

  for chiller in 0..8 {
    if not lineup.has(chiller) or place.lineup.has(chiller) { continue }
    is_logs_start = place.at == 0 or not @logged[place.at - 1].has(chiller)
    young.push(YoungRun { chiller, from: place.at, is_as_logged: is_as_logged and is_logs_start })
  }

  young.retain(run => end - run.from < @min_run)
  Place { at: end, lineup, young }
}
