// What the plant as a whole was doing at each reading, and what its chillers have shown they can
// do.
import ./curve { Band, Capacity, Curve, Observation, band_of, credit_is_earned }
import ./facts
import ./fleet { Demand, Fleet }
import ./lineup { Lineup, nobody }
import ./log { Log }
import ./reading { Reading, Watts }
import ./settings { Settings, default_standby_kilowatts, out_of_service }
import ./starts { State, state_of }

// No chiller is this bad or this good, so such a reading comes from a faulty instrument.
const worst_efficiency_percent = 50
pub const best_efficiency_percent = 2500

// After a stop, the water goes on seeming cooled for a while. So it may as a pump starts.
const water_lag_minutes = 15

pub data Snapshot {
  running: Lineup,
  demand: Demand,
  // This includes the standby power of the chillers that are stopped.
  metered: Int,
  // What an alternative has to beat, which is the lower of the meters and what has been learned of
  // the chillers. It's none if a reading is too odd to be judged.
  baseline: Int?,
}

// There's a list of states for each chiller, and a snapshot is none where the plant's data has a
// gap.
pub type History {
  pub readonly states: List<List<State>>,
  pub readonly fleet: Fleet,
  pub readonly snapshots: List<Snapshot?>,
}
  // Outside a gap, just the isolated chillers are unknown, and the snapshot has those that run.
  claim every chiller, states in @states {
    states.size == @snapshots.size and every at, snapshot in @snapshots {
      if snapshot is some(known) {
        (states[at] == :on) == known.running.has(chiller)
          and (states[at] == :unknown) == known.demand.isolated.has(chiller)
      }
    }
  }

// Every part of the history is what the log and the settings say that it is.
pub spec fn History.follows_from(self, log: Log, settings: Settings) -> Bool {
  are_states_of(@states, log, settings)
    and is_fleet_of(@fleet, log, settings)
    and @snapshots.size == log.size()
    and every at, snapshot in @snapshots { is_snapshot_of(snapshot, log, settings, @fleet, at) }
}

spec fn are_states_of(all: [List<State>], log: Log, settings: Settings) -> Bool {
  all.size == log.chillers.size and every chiller, states in all {
    states.size == log.size() and every at, state in states {
      (state == :on) == facts.is_running(log, settings, chiller, at)
        and (state == :off) == facts.is_stopped(log, settings, chiller, at)
    }
  }
}

// Each chiller has its own rating, and a curve that's learned from just its own observations.
spec fn is_fleet_of(fleet: Fleet, log: Log, settings: Settings) -> Bool {
  fleet.curves.size == log.chillers.size <= settings.capacities.size
    and every chiller, curve in fleet.curves {
      curve.capacity == settings.capacities[chiller]
        and curve.is_learned_from(facts.observations(log, settings, chiller))
        and is_standby_of(fleet.standby[chiller], log, settings, chiller)
    }
}

// It's the median of what the chiller drew while stopped, or else the most that it could have.
spec fn is_standby_of(watts: Watts, log: Log, settings: Settings, chiller: Int) -> Bool {
  seen = facts.standby_powers(log, settings, chiller)
  if seen.is_empty() { watts == settings.standby_kilowatts * 1000 } else { is_median(watts, seen) }
}

// Of two in the middle, it's the greater.
spec fn is_median(middle: Watts, all: [Watts]) -> Bool {
  2 * all.count(watts => watts <= middle) > all.size
    and 2 * all.count(watts => watts >= middle) >= all.size
}

spec fn is_snapshot_of(
  found: Snapshot?,
  log: Log,
  settings: Settings,
  fleet: Fleet,
  at: Int,
) -> Bool {
  snapshot = found else return facts.is_gap(log, settings, at)
  not facts.is_gap(log, settings, at)
    and snapshot.demand.load == facts.load(log, settings, at)
    and snapshot.demand.band == facts.band(log, at)
    and snapshot.metered == range_list(0, log.chillers.size).sum(each => facts.power(log, each, at))
    and is_baseline_of(snapshot.baseline, log, settings, fleet, at)
    and every chiller in 0..max(8, log.chillers.size) {
      snapshot.running.has(chiller) == facts.is_running(log, settings, chiller, at)
        and snapshot.demand.out.has(chiller) == facts.is_out(log, settings, chiller, at)
        and snapshot.demand.isolated.has(chiller) == facts.is_isolated(log, settings, chiller, at)
    }
}

spec fn is_baseline_of(found: Int?, log: Log, settings: Settings, fleet: Fleet, at: Int) -> Bool {
  baseline = found else return facts.is_faulty(log, settings, at)
  chillers = range_list(0, log.chillers.size)
  by_meters = chillers.sum(chiller => facts.power(log, chiller, at))
  by_curves = chillers.sum(chiller => expected(log, settings, fleet, chiller, at))
  not facts.is_faulty(log, settings, at) and baseline == min(by_meters, by_curves)
}

// What a running chiller's curve gives for the load that it carried, or else what its meter says.
spec fn expected(log: Log, settings: Settings, fleet: Fleet, chiller: Int, at: Int) -> Int {
  if facts.is_isolated(log, settings, chiller, at) { return 0 }
  if not facts.is_running(log, settings, chiller, at) { return fleet.standby.get(chiller) else 0 }
  fleet.curves.get(chiller)?.power_at(facts.cooling(log, chiller, at), facts.band(log, at))
    else facts.power(log, chiller, at)
}

pub fn History.of(log: Log, settings: Settings) -> History {
  require every chiller in log.chillers { chiller.readings.size == log.size() }
  claim result.follows_from(log, settings)

  states = List.filled_by(log.chillers.size, chiller => {
    List.filled_by(log.size(), at => state_at(log, settings, chiller, at))
  })

  curves = List.filled_by(log.chillers.size, chiller => {
    Curve.learn(settings.capacities[chiller], observations(log, settings, chiller))
  })

  standby = List.filled_by(log.chillers.size, chiller => usual_standby(log, settings, chiller))
  fleet = Fleet { curves, standby }
  snapshots = List.filled_by(log.size(), at => snapshot_at(log, settings, states, fleet, at))
  History { states, fleet, snapshots }
}

// A meter that has dropped out reads like a stopped chiller, so the water has to bear a stop out.
fn state_at(log: Log, settings: Settings, chiller: Int, at: Int) -> State {
  claim (result == :on) == facts.is_running(log, settings, chiller, at)
  claim (result == :off) == facts.is_stopped(log, settings, chiller, at)

  readings = log.chillers[chiller].readings
  by_meter = state_of(readings[at], settings.standby_kilowatts * 1000)
  if by_meter != :off { return by_meter }

  reach = log.readings_in(water_lag_minutes)
  for later in at..=min(at + reach, readings.size - 1) {
    if state_of(readings[later], settings.standby_kilowatts * 1000) != :off { break }
    if is_calm(readings[later], settings) { return :off }
  }

  for earlier in reverse max(at - reach, 0)..at {
    if state_of(readings[earlier], settings.standby_kilowatts * 1000) != :off { break }
    if is_calm(readings[earlier], settings) { return :off }
  }

  :unknown
}

// Some loggers leave a stopped chiller's water blank, and then there's only the meter to go by.
fn is_calm(reading: Reading, settings: Settings) -> Bool {
  (reading.cooling else 0) <= settings.idle_cooling_kilowatts * 1000
}

// What a chiller does if the plant runs these lineups. In a gap a lineup is nobody, which says
// nothing of any one chiller, so there it does what the log shows for it. One that's isolated stays
// unknown too.
pub fn History.states_under(self, lineups: [Lineup], chiller: Int) -> List<State> {
  require lineups.size == @snapshots.size and 0 <= chiller < @states.size

  List.filled_by(lineups.size, at => {
    logged = @states[chiller][at]
    if @snapshots[at] is none or logged == :unknown {
      logged
    } else {
      state_in(lineups[at], chiller)
    }
  })
}

// Under these lineups, the chiller is stopped in the reading before this one and runs in this one.
pub spec fn History.starts_under(self, lineups: [Lineup], chiller: Int, at: Int) -> Bool {
  @does_under(lineups, chiller, at - 1, :off) and @does_under(lineups, chiller, at, :on)
}

spec fn History.does_under(self, lineups: [Lineup], chiller: Int, at: Int, state: State) -> Bool {
  0 <= at < lineups.size == @snapshots.size
    and 0 <= chiller < @states.size
    and if @snapshots[at] is none or @states[chiller][at] == :unknown {
      @states[chiller][at] == state
    } else {
      lineups[at].has(chiller) == (state == :on)
    }
}

fn state_in(lineup: Lineup, chiller: Int) -> State {
  if lineup.has(chiller) { :on } else { :off }
}

// The first reading of a run is left out, since the chiller may have run for only part of it.
pub fn observations(log: Log, settings: Settings, chiller: Int) -> List<Observation> {
  require log.chillers[chiller].readings.size == log.size()
  claim result == facts.observations(log, settings, chiller)

  var seen = List<Observation>(), before = State.unknown
  for at, reading in log.chillers[chiller].readings {
    state = state_of(reading, settings.standby_kilowatts * 1000)
    if before == :on and state == :on and believable(reading) is some((load, power)) {
      seen.push(Observation { load, power, band: band_of(log.condenser[at]) })
    }

    before = state
  }

  seen
}

// What an alternative is charged for leaving the chiller stopped.
fn usual_standby(log: Log, settings: Settings, chiller: Int) -> Watts {
  require log.chillers[chiller].readings.size == log.size()
  claim is_standby_of(result, log, settings, chiller)

  var powers = List<Watts>()
  for at, reading in log.chillers[chiller].readings {
    if state_at(log, settings, chiller, at) == :off and reading.power is some(watts) {
      powers.push(watts)
    }
  }

  prove powers == facts.standby_powers(log, settings, chiller)
  if powers.is_empty() { settings.standby_kilowatts * 1000 } else { median(powers) }
}

fn median(all: [Watts]) -> Watts {
  require not all.is_empty()
  claim is_median(result, all)

  all.sorted_by(watts => watts)[all.size / 2]
}

// However observations are chosen, a chiller is never credited on the strength of another
// machine's readings, or of a time when it wasn't running.
pub proof fn credit_is_its_own(
  log: Log,
  settings: Settings,
  history: History,
  chiller: Int,
  load: Watts,
  band: Band,
) {
  require history.follows_from(log, settings) and 0 <= chiller < log.chillers.size

  spec curve = history.fleet.curves[chiller]
  claim if curve.power_at(load, band) is some(credited) {
    any at in 0..log.size() {
      facts.is_running(log, settings, chiller, at)
        and facts.band(log, at) == band
        and facts.reading(log, chiller, at).cooling is some(carried)
        and facts.reading(log, chiller, at).power is some(drawn)
        and (carried - load).abs() * 40 < settings.capacities[chiller]
        and credited * carried >= drawn * load
    }
  }

  credit_is_earned(curve, facts.observations(log, settings, chiller), load, band)
}

// Gives the load and the power.
fn believable(reading: Reading) -> (Watts, Watts)? {
  claim (result is not none) == facts.is_believable(reading)

  (load, power) = (try reading.cooling, try reading.power)
  if load == 0 or power == 0 { return none }
  if load * 100 < power * worst_efficiency_percent { return none }
  if load * 100 > power * best_efficiency_percent { return none }
  (load, power)
}

// A stuck flow meter shows cooling that neither the chiller's rating nor its power can account for.
pub fn is_overstated(log: Log, settings: Settings, chiller: Int, at: Int) -> Bool {
  claim result == facts.is_overstated(log, settings, chiller, at)

  reading = log.chillers[chiller].readings[at]
  (some(load), some(power)) = (reading.cooling, reading.power) else return false
  state_of(reading, settings.standby_kilowatts * 1000) == :on
    and load > settings.capacities[chiller]
    and load * 100 > power * best_efficiency_percent
}

fn snapshot_at(
  log: Log,
  settings: Settings,
  states: [List<State>],
  fleet: Fleet,
  at: Int,
) -> Snapshot? {
  proved require are_states_of(states, log, settings)
  claim is_snapshot_of(result, log, settings, fleet, at)

  if states.all(each => each[at] == :unknown) { return none }

  band = band_of(log.condenser[at])
  out = out_of_service(settings.outages, log.minute_at(at), log.minute_at(at + 1))
  var running = nobody, isolated = nobody, load = 0, metered = 0, by_curves = 0, is_odd = false
  for index, chiller in log.chillers {
    invariant metered == range_list(0, index).sum(each => facts.power(log, each, at))
    invariant load == range_list(0, index).sum(each => facts.delivered(log, settings, each, at))
    invariant by_curves
      == range_list(0, index).sum(each => expected(log, settings, fleet, each, at))
    invariant every each in 0..8 {
      running.has(each) == (each < index and facts.is_running(log, settings, each, at))
        and isolated.has(each) == (each < index and facts.is_isolated(log, settings, each, at))
    }

    invariant every each in 0..index {
      if facts.is_running(log, settings, each, at) {
        each < 8
          and facts.reading(log, each, at).cooling is not none
          and not facts.is_overstated(log, settings, each, at)
      } else {
        facts.is_stopped(log, settings, each, at) or facts.is_isolated(log, settings, each, at)
      }
    }

    invariant is_odd == any each in 0..index {
      facts.is_running(log, settings, each, at)
        and not facts.is_believable(facts.reading(log, each, at))
    }

    reading = chiller.readings[at]
    if states[index][at] == :unknown {
      if not (out.has(index) and reading.power is none and is_calm(reading, settings)) {
        return none
      }

      isolated = isolated.plus(index)
      continue
    }

    power = reading.power else panic("a chiller whose state is known has a power")
    metered += power
    if states[index][at] == :off {
      by_curves += fleet.standby[index]
      continue
    }

    cooling = try reading.cooling
    if is_overstated(log, settings, index, at) { return none }
    running = running.plus(index)
    load += cooling
    by_curves += fleet.curves[index].power_at(cooling, band) else power
    if believable(reading) is none { is_odd = true }
  }

  Snapshot {
    running,
    demand: Demand { load: try Watts.of(load), band, out, isolated },
    metered,
    baseline: if is_odd { none } else { min(metered, by_curves) },
  }
}

// Until the engineer gives a chiller's rating, it's taken to be the most that it often delivered.
pub fn guess_capacity(readings: [Reading]) -> Capacity {
  running = readings.filter(reading => state_of(reading, default_standby_kilowatts * 1000) == :on)
  loads = running.filter_map(reading => believable(reading).map(pair => pair.0)).sorted()
  highest = loads.get(loads.size * 199 / 200) else 0
  highest.round_up(10_000).clamp(10_000, 100_000_000)
}
