// What a log and its settings say, put plainly for claims to use. None of this is ever run, and
// the code works each fact out for itself, so a slip in one doesn't carry over to the other.
import ./curve { Band, Observation, band_of }
import ./log { Log }
import ./reading { Reading, Watts }
import ./settings { Settings }

// Outside the log, nothing is known.
pub spec fn reading(log: Log, chiller: Int, at: Int) -> Reading {
  log.chillers.get(chiller)?.readings.get(at) else Reading {}
}

pub spec fn is_running(log: Log, settings: Settings, chiller: Int, at: Int) -> Bool {
  reading(log, chiller, at).power is some(watts) and watts > settings.standby_kilowatts * 1000
}

pub spec fn reads_standby(log: Log, settings: Settings, chiller: Int, at: Int) -> Bool {
  reading(log, chiller, at).power is some(watts) and watts <= settings.standby_kilowatts * 1000
}

pub spec fn shows_cooling(log: Log, settings: Settings, chiller: Int, at: Int) -> Bool {
  cooling(log, chiller, at) > settings.idle_cooling_kilowatts * 1000
}

// The meter reads standby from here to a reading at which the water shows no cooling. That may be
// this one, or one that's up to a quarter of an hour away, rounded up to whole readings.
pub spec fn is_stopped(log: Log, settings: Settings, chiller: Int, at: Int) -> Bool {
  opaque

  reach = log.readings_in(15)
  any calm in at - reach..=at + reach {
    not shows_cooling(log, settings, chiller, calm)
      and every between in min(at, calm)..=max(at, calm) {
        reads_standby(log, settings, chiller, between)
      }
  }
}

// Both figures are known, and give an efficiency from 0.5 to 25.
pub spec fn is_believable(figures: Reading) -> Bool {
  figures.cooling is some(carried)
    and figures.power is some(drawn)
    and 0 < drawn <= 2 * carried
    and carried <= 25 * drawn
}

// It's running, and its water shows more than both its rating and 25 times its power.
pub spec fn is_overstated(log: Log, settings: Settings, chiller: Int, at: Int) -> Bool {
  is_running(log, settings, chiller, at)
    and cooling(log, chiller, at) > (settings.capacities.get(chiller) else 0)
    and cooling(log, chiller, at) > 25 * power(log, chiller, at)
}

// What a reading shows a chiller can do. It has to be believable, and the chiller has to have been
// running since the reading before.
pub spec fn observation(log: Log, settings: Settings, chiller: Int, at: Int) -> Observation? {
  figures = reading(log, chiller, at)
  is_steady = is_running(log, settings, chiller, at - 1) and is_running(log, settings, chiller, at)
  if not (is_steady and is_believable(figures)) { return none }
  Observation { load: try figures.cooling, power: try figures.power, band: band(log, at) }
}

pub spec fn observations(log: Log, settings: Settings, chiller: Int) -> [Observation] {
  range_list(0, log.size()).filter_map(at => observation(log, settings, chiller, at))
}

pub spec fn standby_powers(log: Log, settings: Settings, chiller: Int) -> [Watts] {
  range_list(0, log.size())
    .filter(at => is_stopped(log, settings, chiller, at))
    .map(at => power(log, chiller, at))
}

pub spec fn band(log: Log, at: Int) -> Band {
  band_of(if 0 <= at < log.size() { log.condenser[at] } else { none })
}

pub spec fn power(log: Log, chiller: Int, at: Int) -> Watts {
  reading(log, chiller, at).power else 0
}

pub spec fn cooling(log: Log, chiller: Int, at: Int) -> Watts {
  reading(log, chiller, at).cooling else 0
}

// Only a chiller that's running has a part in the plant's load.
pub spec fn delivered(log: Log, settings: Settings, chiller: Int, at: Int) -> Watts {
  if is_running(log, settings, chiller, at) { cooling(log, chiller, at) } else { 0 }
}

pub spec fn load(log: Log, settings: Settings, at: Int) -> Int {
  range_list(0, log.chillers.size).sum(chiller => delivered(log, settings, chiller, at))
}

pub spec fn is_unknown(log: Log, settings: Settings, chiller: Int, at: Int) -> Bool {
  not is_running(log, settings, chiller, at) and not is_stopped(log, settings, chiller, at)
}

// It's out, its power is unknown, and its water is blank or shows no cooling.
pub spec fn is_isolated(log: Log, settings: Settings, chiller: Int, at: Int) -> Bool {
  0 <= chiller < log.chillers.size
    and is_out(log, settings, chiller, at)
    and reading(log, chiller, at).power is none
    and not shows_cooling(log, settings, chiller, at)
}

// Every chiller is unknown, or one that isn't isolated is, or a running one's cooling is unknown or
// overstated, or they add up to over a gigawatt.
pub spec fn is_gap(log: Log, settings: Settings, at: Int) -> Bool {
  load(log, settings, at) > 1_000_000_000
    or (every chiller in 0..log.chillers.size { is_unknown(log, settings, chiller, at) })
    or any chiller in 0..log.chillers.size {
      if is_running(log, settings, chiller, at) {
        reading(log, chiller, at).cooling is none or is_overstated(log, settings, chiller, at)
      } else {
        not is_stopped(log, settings, chiller, at) and not is_isolated(log, settings, chiller, at)
      }
    }
}

pub spec fn is_faulty(log: Log, settings: Settings, at: Int) -> Bool {
  any chiller in 0..log.chillers.size {
    is_running(log, settings, chiller, at) and not is_believable(reading(log, chiller, at))
  }
}

// One of the chiller's outages overlaps the interval that begins with this reading.
pub spec fn is_out(log: Log, settings: Settings, chiller: Int, at: Int) -> Bool {
  begins = log.first_minute + at * log.interval
  any outage in settings.outages {
    outage.chiller == chiller and outage.from < begins + log.interval and begins < outage.to
  }
}

// It's out for some reading of a minimum run that begins with this one.
pub spec fn is_due_out(log: Log, settings: Settings, chiller: Int, at: Int) -> Bool {
  any during in at..at + log.readings_in(settings.min_run_minutes) {
    is_out(log, settings, chiller, during)
  }
}

pub spec fn is_start(log: Log, settings: Settings, chiller: Int, at: Int) -> Bool {
  is_stopped(log, settings, chiller, at - 1) and is_running(log, settings, chiller, at)
}

// The chiller starts, and is seen to run until it's seen stopped, in less than the minimum time.
pub spec fn is_short_start(log: Log, settings: Settings, chiller: Int, at: Int) -> Bool {
  is_start(log, settings, chiller, at) and any stop in at..log.size() {
    (stop - at) * log.interval < settings.min_run_minutes
      and is_stopped(log, settings, chiller, stop)
      and every during in at..stop { is_running(log, settings, chiller, during) }
  }
}
