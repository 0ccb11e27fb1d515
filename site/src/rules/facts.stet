// What a log and its settings say, put plainly for claims to use. None of this is ever run, and
// the code works each fact out for itself, so a slip in one doesn't carry over to the other.
import ./curve { Band, Observation, band_of }
import ./log { Log }
import ./reading { Reading }
import ./settings { Settings }

// Outside the log, nothing is known.
pub spec fn reading(log: Log, chiller: Int, at: Int) -> Reading {
  log.chillers.get(chiller)?.readings.get(at) else Reading {}
}

pub spec fn is_running(log: Log, settings: Settings, chiller: Int, at: Int) -> Bool {
  reading(log, chiller, at).power is some(watts) and watts > settings.standby_kilowatts * 1000
}

pub spec fn is_stopped(log: Log, settings: Settings, chiller: Int, at: Int) -> Bool {
  reading(log, chiller, at).power is some(watts) and watts <= settings.standby_kilowatts * 1000
}

// Both figures are known, and give an efficiency from 0.5 to 25.
pub spec fn is_believable(figures: Reading) -> Bool {
  figures.cooling is some(load)
    and figures.power is some(power)
    and 0 < power <= 2 * load
    and load <= 25 * power
}

// What a reading shows a chiller can do. It has to be believable, and the chiller has to have been
// running since the reading before.
pub spec fn observation(log: Log, settings: Settings, chiller: Int, at: Int) -> Observation? {
  figures = reading(log, chiller, at)
  is_steady = is_running(log, settings, chiller, at - 1) and is_running(log, settings, chiller, at)
  if not (is_steady and is_believable(figures)) { return none }
  Observation { load: try figures.cooling, power: try figures.power, band: band(log, at) }
}

pub spec fn observations(log: Log, settings: Settings, chiller: Int) -> [Observation] {
  range_list(0, log.size()).filter_map(at => observation(log, settings, chiller, at))
}

pub spec fn band(log: Log, at: Int) -> Band {
  band_of(if 0 <= at < log.size() { log.condenser[at] } else { none })
}
