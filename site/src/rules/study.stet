// Everything that's worked out from one log and one set of settings.
import ./facts
import ./history { History, is_overstated }
import ./lineup { Lineup }
import ./log { Log }
import ./alternative/plan { Plan, logged_lineups }
import ./settings { Settings }
import ./starts { Run, State, are_runs_of, find_runs, find_starts, is_start }
import ./totals { Totals }

part proofs/study

// The totals count the readings at which the chiller ran, would have run, or said nothing.
pub data Duty { runs: List<Run>, running: Totals, planned: Totals, unknown: Totals }

// Only Study.of makes one, so every study that the page shows keeps these claims.
pub type Study {
  pub readonly log: Log,
  pub readonly settings: Settings,
  pub readonly history: History,
  pub readonly plan: Plan,
  pub readonly duties: List<Duty>,
  // These leave out the plant's gaps, and `known` counts the readings that are left.
  pub readonly known: Totals,
  pub readonly load: Totals,
  pub readonly capacity: Totals,
  pub readonly metered: Totals,
  pub readonly saved: Totals,
}
  claim @history.follows_from(@log, @settings)
  claim @plan.keeps_rules(
    @history.fleet,
    @history.snapshots,
    @log.readings_in(@settings.min_run_minutes),
  )
  claim @duties.size == @history.states.size
  claim every chiller, duty in @duties { are_runs_of(duty.runs, @history.states[chiller]) }

// The energies are in kilowatt-hours.
pub data Tally {
  cooling: F64,
  electricity: F64,
  avoidable: F64,
  starts: Int,
  short_runs: Int,
  missing_minutes: Int,
}

pub fn Study.of(take log: Log, take settings: Settings) -> Study {
  claim identical(result.log, old log) and result.settings == old settings

  history = History.of(log, settings)
  min_run = log.readings_in(settings.min_run_minutes)
  change_cost = settings.change_kilowatt_hours * 60_000 / log.interval
  plan = Plan.cheapest(history.fleet, history.snapshots, min_run, change_cost)
  duties = List.filled_by(log.chillers.size, chiller => {
    duty_of(history.states[chiller], history.states_under(plan.lineups, chiller))
  })

  Study {
    known: Totals.of(history.snapshots.map(snapshot => Int(snapshot is not none))),
    load: Totals.of(history.snapshots.map(snapshot => Int(snapshot?.demand.load else 0))),
    capacity: Totals.of(logged_lineups(history.snapshots).map(on => history.fleet.capacity(on))),
    metered: Totals.of(history.snapshots.map(snapshot => snapshot?.metered else 0)),
    saved: Totals.of(plan.savings),
    log,
    settings,
    history,
    plan,
    duties,
  }
}

fn duty_of(states: [State], planned: [State]) -> Duty {
  Duty {
    runs: find_runs(states),
    running: Totals.of(states.map(state => Int(state == :on))),
    planned: Totals.of(planned.map(state => Int(state == :on))),
    unknown: Totals.of(states.map(state => Int(state == :unknown))),
  }
}

pub fn Study.size(self) -> Int { @log.size() }

// The minimum running time, in readings.
pub fn Study.min_run(self) -> Int { @log.readings_in(@settings.min_run_minutes) }

// Whether this alternative keeps every rule, as the study's own plan does.
pub spec fn Study.allows(self, plan: Plan) -> Bool {
  plan.keeps_rules(@history.fleet, @history.snapshots, @min_run())
}

// The chiller's runs that start from `from` until just before `to`.
pub fn Study.runs_in(self, chiller: Int, from: Int, to: Int) -> List<Run> {
  require 0 <= chiller < @duties.size and 0 <= from <= to <= @size()
  claim result.map(run => run.from)
    == range_list(from, to).filter(at => facts.is_start(@log, @settings, chiller, at))
  claim every run in result { run.is_in(@history.states[chiller]) }

  proof runs_in_span(self, chiller, from, to)
  @duties[chiller].runs.filter(run => from <= run.from < to)
}

pub fn Study.short_runs_in(self, chiller: Int, from: Int, to: Int) -> List<Run> {
  require 0 <= chiller < @duties.size and 0 <= from <= to <= @size()
  claim result.map(run => run.from)
    == range_list(from, to).filter(at => facts.is_short_start(@log, @settings, chiller, at))

  runs = @runs_in(chiller, from, to)
  proof short_runs_in_span(self, chiller, runs, from, to)
  runs.filter(run => run.is_short(@min_run()))
}

pub fn Study.tally(self, from: Int, to: Int) -> Tally {
  spec chillers = range_list(0, @log.chillers.size)
  spec positions = range_list(from, to)
  claim result.starts == chillers.sum(chiller => {
    positions.count(at => facts.is_start(@log, @settings, chiller, at))
  })

  claim result.short_runs == chillers.sum(chiller => {
    positions.count(at => facts.is_short_start(@log, @settings, chiller, at))
  })

  var starts = 0, short_runs = 0
  for chiller in 0..@duties.size {
    starts += @runs_in(chiller, from, to).size
    short_runs += @short_runs_in(chiller, from, to).size
  }

  Tally {
    cooling: @log.kilowatt_hours(@load.between(from, to)),
    electricity: @log.kilowatt_hours(@metered.between(from, to)),
    avoidable: @log.kilowatt_hours(@saved.between(from, to)),
    starts,
    short_runs,
    missing_minutes: (to - from - @known.between(from, to)) * @log.interval,
  }
}

// How often a plan starts a chiller. As in the log, each is counted by itself.
pub fn Study.starts_in(self, lineups: [Lineup]) -> Int {
  claim result == range_list(0, @duties.size).sum(chiller => {
    range_list(0, @size()).count(at => @history.starts_under(lineups, chiller, at))
  })

  claim if lineups == logged_lineups(@history.snapshots) {
    result == range_list(0, @duties.size).sum(chiller => {
      range_list(0, @size()).count(at => facts.is_start(@log, @settings, chiller, at))
    })
  }

  var starts = 0
  for chiller in 0..@history.states.size {
    invariant starts == range_list(0, chiller).sum(each => {
      range_list(0, @size()).count(at => @history.starts_under(lineups, each, at))
    })

    states = @history.states_under(lineups, chiller)
    prove every at in 0..@size() {
      is_start(states, at) == @history.starts_under(lineups, chiller, at)
    }

    starts += find_starts(states).size
  }

  proof logged_lineups_start_as_logged(self, lineups)
  starts
}

// An alternative that's the same as the log makes as many starts as the page gives for the log.
pub proof fn same_plans_start_alike(log: Log, settings: Settings) {
  claim if Study.of(log, settings) returns study
      and study.plan.lineups == logged_lineups(study.history.snapshots)
      and study.starts_in(study.plan.lineups) returns starts
      and study.tally(0, study.size()) returns tally {
    starts == tally.starts
  }
}

// The plant's data has a gap, or the chiller is isolated.
pub spec fn is_unseen(history: History, chiller: Int, at: Int) -> Bool {
  require 0 <= at < history.snapshots.size

  known = history.snapshots[at] else return true
  known.demand.isolated.has(chiller)
}

// On the way into such readings, among them and on the way out, a plan has just the starts that
// were logged. Anywhere else, it starts a chiller by adding it to the lineup.
pub proof fn plans_start_exactly(history: History, lineups: [Lineup], chiller: Int, least: Int) {
  require lineups.size == history.snapshots.size and 0 <= chiller < history.states.size
  require Plan.approve(history.fleet, history.snapshots, lineups, least) is not none

  spec planned = find_starts(history.states_under(lineups, chiller))
  claim every at in 1..lineups.size {
    planned.has(at)
      == if is_unseen(history, chiller, at - 1) or is_unseen(history, chiller, at) {
        find_starts(history.states[chiller]).has(at)
      } else {
        lineups[at].has(chiller) and not lineups[at - 1].has(chiller)
      }
  }
}

// Whatever the lineups, a chiller never starts at a reading where it's unknown, or just after one.
pub proof fn unknowns_never_start(history: History, lineups: [Lineup], chiller: Int) {
  require lineups.size == history.snapshots.size and 0 <= chiller < history.states.size

  spec logged = history.states[chiller]
  claim every at in find_starts(history.states_under(lineups, chiller)) {
    logged[at - 1] != :unknown and logged[at] != :unknown
  }
}

// For how long the chiller's meter read standby and its water said otherwise.
pub fn Study.disputed_minutes(self, chiller: Int) -> Int {
  blank = @log.chillers[chiller].readings.count(reading => reading.power is none)
  (@duties[chiller].unknown.between(0, @size()) - blank) * @log.interval
}

// For how long the chiller ran while its water showed more cooling than it could have given.
pub fn Study.overstated_minutes(self, chiller: Int) -> Int {
  claim result
    == @log.interval
      * range_list(0, @size()).count(at => facts.is_overstated(@log, @settings, chiller, at))

  var readings = 0
  for at in 0..@size() {
    if is_overstated(@log, @settings, chiller, at) { readings += 1 }
  }

  readings * @log.interval
}

// The nearest start of any chiller after this reading, and the nearest before it.
pub fn Study.next_start(self, position: Int) -> Int? {
  @duties.filter_map(duty => duty.runs.first_where(run => run.from > position)?.from).min()
}

pub fn Study.previous_start(self, position: Int) -> Int? {
  @duties.filter_map(duty => duty.runs.last_where(run => run.from < position)?.from).max()
}
