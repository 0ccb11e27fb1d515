// When a chiller started, and how long it ran.
import ./reading { Reading }

pub type State = on | off | unknown

// What the meter says. Oil heaters and controls draw a little all the time, so running means
// drawing more than that.
pub fn state_of(reading: Reading, standby_watts: Int) -> State {
  claim (result == :unknown) == (reading.power is none)
  claim (result == :on) == (reading.power is some(watts) and watts > standby_watts)

  power = reading.power else return :unknown
  if power > standby_watts { :on } else { :off }
}

pub spec fn is_start(states: [State], at: Int) -> Bool {
  1 <= at < states.size and states[at - 1] == :off and states[at] == :on
}

// The positions at which the chiller is running, having been stopped in the reading just before.
pub fn find_starts(states: [State]) -> List<Int> {
  claim every at: Int { result.has(at) == is_start(states, at) }
  claim result == range_list(0, states.size).filter(at => is_start(states, at))
  claim every later in 1..result.size { result[later - 1] < result[later] }

  var starts = List<Int>()
  for at in 1..states.size {
    if states[at - 1] == :off and states[at] == :on { starts.push(at) }
  }

  starts
}

// Losing readings can hide a start, but can never make one up.
pub proof fn gaps_add_no_starts(whole: [State], damaged: [State]) {
  require damaged.size == whole.size
  require every at in 0..whole.size { damaged[at] == whole[at] or damaged[at] == :unknown }
  claim every at in find_starts(damaged) { find_starts(whole).has(at) }
}

// A run whose start was seen. It ends before `to`, at a stop or else where the data gives out.
pub data Run { from: Int, to: Int, is_stop_seen: Bool }

pub spec fn Run.is_in(self, states: [State]) -> Bool {
  0 <= @from <= @to <= states.size
    and (every at in @from..@to { states[at] == :on })
    and (@to == states.size or states[@to] != :on)
    and @is_stop_seen == (@to < states.size and states[@to] == :off)
}

// There's one run for each start.
pub spec fn are_runs_of(runs: [Run], states: [State]) -> Bool {
  runs.map(run => run.from) == range_list(0, states.size).filter(at => is_start(states, at))
    and every run in runs { run.is_in(states) }
}

pub fn find_runs(states: [State]) -> List<Run> {
  claim result.map(run => run.from) == find_starts(states)
  claim are_runs_of(result, states)

  find_starts(states).map(from => run_from(states, from))
}

fn run_from(states: [State], from: Int) -> Run {
  require 0 <= from < states.size
  claim result.from == from and result.is_in(states)

  var to = from
  while to < states.size and states[to] == :on { to += 1 }
  Run { from, to, is_stop_seen: to < states.size and states[to] == :off }
}

// A run that disappears into a gap may have gone on, so it's never called short.
pub fn Run.is_short(self, min_readings: Int) -> Bool {
  @is_stop_seen and @to - @from < min_readings
}
