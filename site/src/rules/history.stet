// What the plant as a whole was doing at each reading, and what its chillers have shown they can
// do.
import ./curve { Capacity, Curve, Observation, band_of }
import ./fleet { Demand, Fleet }
import ./lineup { Lineup, nobody }
import ./log { Log }
import ./reading { Reading, Watts }
import ./settings { Settings, out_of_service }
import ./starts { State, state_of }

// No chiller is this bad or this good, so such a reading comes from a faulty instrument.
const worst_efficiency = 0.5
const best_efficiency = 25.0

pub data Snapshot {
  running: Lineup,
  demand: Demand,
  // This includes the standby power of the chillers that are stopped.
  metered: Int,
  // What an alternative has to beat, which is the lower of the running chillers' meters and their
  // curves. It's none if a reading is too odd to be judged.
  baseline: Int?,
}

// There's a list of states for each chiller, and a snapshot is none where the plant's data has a
// gap.
pub type History {
  pub readonly states: List<List<State>>,
  pub readonly fleet: Fleet,
  pub readonly snapshots: List<Snapshot?>,
}
  // Outside a gap, every chiller's state is known, and the snapshot has those that are running.
  claim every chiller, states in @states {
    states.size == @snapshots.size and every at, snapshot in @snapshots {
      if snapshot is some(known) { states[at] == state_in(known.running, chiller) }
    }
  }

pub fn History.of(log: Log, settings: Settings) -> History {
  require every chiller in log.chillers { chiller.readings.size == log.size() }

  states = log.chillers.map(chiller => {
    chiller.readings.map(reading => state_of(reading, settings.standby_kilowatts * 1000))
  })

  curves = List.filled_by(log.chillers.size, chiller => {
    Curve.learn(settings.capacities[chiller], observations(log, chiller, states[chiller]))
  })

  fleet = Fleet { curves }
  snapshots = List.filled_by(log.size(), at => snapshot_at(log, settings, states, fleet, at))
  History { states, fleet, snapshots }
}

// What a chiller does if the plant runs these lineups. In a gap a lineup is nobody, which says
// nothing of any one chiller, so there it does what the log shows for it.
pub fn History.states_under(self, lineups: [Lineup], chiller: Int) -> List<State> {
  require lineups.size == @snapshots.size and 0 <= chiller < @states.size

  List.filled_by(lineups.size, at => {
    if @snapshots[at] is none { @states[chiller][at] } else { state_in(lineups[at], chiller) }
  })
}

fn state_in(lineup: Lineup, chiller: Int) -> State {
  if lineup.has(chiller) { :on } else { :off }
}

// The first reading of a run is left out, since the chiller may have run for only part of it.
pub fn observations(log: Log, chiller: Int, states: [State]) -> List<Observation> {
  var seen = List<Observation>()
  for at in 1..states.size {
    if states[at - 1] != :on or states[at] != :on { continue }
    (load, power) = believable(log.chillers[chiller].readings[at]) else continue
    seen.push(Observation { load, power, band: band_of(log.condenser[at]) })
  }

  seen
}

// Gives the load and the power.
fn believable(reading: Reading) -> (Watts, Watts)? {
  (load, power) = (try reading.cooling, try reading.power)
  if load == 0 or power == 0 { return none }
  if worst_efficiency <= F64(load) / F64(power) <= best_efficiency { (load, power) } else { none }
}

fn snapshot_at(
  log: Log,
  settings: Settings,
  states: [List<State>],
  fleet: Fleet,
  at: Int,
) -> Snapshot? {
  claim if result is some(known) {
    every index, chiller in log.chillers {
      chiller.readings[at].power is not none
        and known.running.has(index) == (states[index][at] == :on)
    }
  }

  band = band_of(log.condenser[at])
  var running = nobody, load = 0, metered = 0, running_metered = 0, by_curves = 0, is_odd = false
  for index, chiller in log.chillers {
    reading = chiller.readings[at]
    power = try reading.power
    metered += power
    if states[index][at] != :on { continue }

    cooling = try reading.cooling
    running = running.plus(index)
    load += cooling
    running_metered += power
    by_curves += fleet.curves[index].power_at(cooling, band) else power
    if believable(reading) is none { is_odd = true }
  }

  out = out_of_service(settings.outages, log.minute_at(at), log.minute_at(at + 1))
  Snapshot {
    running,
    demand: Demand { load: try Watts.of(load), band, out },
    metered,
    baseline: if is_odd { none } else { min(running_metered, by_curves) },
  }
}

// Until the engineer gives a chiller's rating, it's taken to be the most that it often delivered.
pub fn guess_capacity(readings: [Reading]) -> Capacity {
  loads = readings.filter_map(reading => believable(reading).map(pair => pair.0)).sorted()
  highest = loads.get(loads.size * 199 / 200) else 0
  highest.round_up(10_000).clamp(10_000, 100_000_000)
}
