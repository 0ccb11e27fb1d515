// Follows a threshold's setpoints through the log, taking each step as it's called for.
//
// Unlike the search, this never weighs a step against what comes later. It only goes back on a move
// if every way on from there would break a rule. It only proposes, and Plan.approve decides.
import ../lineup { Lineup, nobody }

pub data Course {
  smaller: Lineup,
  larger: Lineup,
  logged: List<Lineup>,
  // What the setpoints call for, which is none where the log ran neither of the two.
  wanted: List<Lineup?>,
  // Whether the other of the two may run in place of the one that was logged.
  may_trade: List<Bool>,
  min_run: Int,
}

// A run that hasn't yet lasted the minimum time. If nothing has differed from the log since both
// began it, it may end where the log's does.
data YoungRun { chiller: Int, from: Int, is_as_logged: Bool }

// All that the rules need to know of the readings before `at`, the last of which ran this lineup.
data Place { at: Int, lineup: Lineup, young: List<YoungRun> }

data Visit { place: Place, held_until: Int }

type Move = stay | step | step_and_hold

pub fn Course.follow(self) -> List<Lineup> {
  var trail: List<Visit> = [
    Visit { place: Place { at: 0, lineup: nobody, young: [] }, held_until: 0 },
  ]
  var dead_ends = Set<Place>()
  loop {
    here = trail.last() else panic("the log can always be followed")
    if here.place.at == @logged.size and here.place.young.all(run => run.is_as_logged) { break }
    if @next_visit(here, dead_ends) is some(next) {
      trail.push(next)
    } else {
      dead_ends.add(here.place)
      _ = trail.pop()
    }
  }

  var lineups = List<Lineup>()
  for visit in trail {
    lineups.grow_by(visit.place.at - lineups.size, visit.place.lineup)
  }

  lineups
}

// Where the first move leads that breaks no rule, and isn't known to be a dead end.
fn Course.next_visit(self, here: Visit, dead_ends: Set<Place>) -> Visit? {
  at = here.place.at
  logged = try @logged.get(at)
  if @wanted[at] is none {
    place = try @run(here.place, logged, @end_at(at, later => @logged[later] != logged))
    return if dead_ends.has(place) { none } else { Visit { place, held_until: 0 } }
  }

  // Where the log comes to one of the two, the sequence sets out from that one.
  is_arrival = at == 0 or @wanted[at - 1] is none
  current = if is_arrival { logged } else { here.place.lineup }
  other = if current == @smaller { @larger } else { @smaller }
  is_logs_step = logged == other and @logged[at - 1] == current

  // Any other step starts a run that needs the hold. Not trying it keeps the dead ends few.
  may_skip_hold = is_arrival or is_logs_step or other.without(current) == nobody

  for move in moves(@wanted[at] == other, logged == other, is_logs_step, at < here.held_until) {
    found = match move {
      :stay => @run(here.place, current, at + 1)
      :step => if may_skip_hold { @run(here.place, other, at + 1) } else { none }
      :step_and_hold => @run(here.place, other, @end_at(at, later => @runs_another(later)))
    }

    place = found else continue
    if dead_ends.has(place) { continue }
    return Visit { place, held_until: if move == :stay { here.held_until } else { at + @min_run } }
  }

  none
}

// The best comes first. Where the log and the setpoints agree, the replay goes along with them even
// if it can't hold the step. Otherwise it holds each step of its own, even one that a rule forces.
table moves(is_wanted: Bool, is_logged: Bool, is_logs_step: Bool, is_holding: Bool) -> [Move; 3] {
  true  | true  | _    | _     => [:step_and_hold, :step, :stay]
  true  | false | _    | false => [:step_and_hold, :stay, :step]
  false | _     | true | _     => [:stay, :step, :step_and_hold]
  _     | _     | _    | _     => [:stay, :step_and_hold, :step]
}

fn Course.runs_another(self, at: Int) -> Bool { @wanted[at] is none and @logged[at] != nobody }

// The end of a minimum run that begins here, unless the log ends or a reading cuts it short.
fn Course.end_at(self, from: Int, is_cut: fn(Int) -> Bool) -> Int {
  var end = from + 1
  while end < min(from + @min_run, @logged.size) and not is_cut(end) { end += 1 }
  end
}

// Runs this lineup until just before `end`, or gives none if that breaks a rule.
fn Course.run(self, place: Place, lineup: Lineup, end: Int) -> Place? {
  var is_as_logged = true
  for at in place.at..end {
    if lineup == @logged[at] { continue }
    if not @may_trade[at] { return none }
    is_as_logged = false
  }

  var young = List<YoungRun>()
  for run in place.young {
    if lineup.has(run.chiller) {
      young.push(YoungRun { ..run, is_as_logged: run.is_as_logged and is_as_logged })
    } else if not run.is_as_logged or @logged[place.at].has(run.chiller) {
      return none
    }
  }

  for chiller in 0..8 {
    if not lineup.has(chiller) or place.lineup.has(chiller) { continue }
    is_logs_start = place.at == 0 or not @logged[place.at - 1].has(chiller)
    young.push(YoungRun { chiller, from: place.at, is_as_logged: is_as_logged and is_logs_start })
  }

  young.retain(run => end - run.from < @min_run)
  Place { at: end, lineup, young }
}
