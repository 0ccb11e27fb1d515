// What the engineer knows about the plant, which no log says.
import json { Json }
import ./curve { Capacity }
import ./lineup { Lineup, nobody }

pub const default_standby_kilowatts = 10

pub type RunMinutes = Int where 1 <= it <= 480, "must be from 1 to 480 minutes"
pub type RestMinutes = Int where 0 <= it <= 480, "must be from 0 to 480 minutes"
pub type ChangeKilowattHours = Int where 0 <= it <= 1000, "must be from 0 to 1,000 kWh"
pub type StandbyKilowatts = Int where 0 <= it <= 500, "must be from 0 to 500 kW"
pub type IdleKilowatts = Int where 0 <= it <= 100_000, "must be from 0 to 100,000 kW"

// The chiller can't be used from the minute `from` until just before the minute `to`.
pub data Outage { chiller: Int, from: Int, to: Int } where 0 <= chiller < 8 and from < to
Outage is Json

pub data Settings {
  capacities: List<Capacity>,
  are_capacities_guessed: Bool = false,
  outages: List<Outage> = [],
  min_run_minutes: RunMinutes = 30,
  // An alternative has to save this much for each change that it makes, since starts wear machines.
  change_kilowatt_hours: ChangeKilowattHours = 10,
  standby_kilowatts: StandbyKilowatts = default_standby_kilowatts,
  // Thermometers never quite agree, so water that flows through a stopped chiller seems to be
  // cooled.
  idle_cooling_kilowatts: IdleKilowatts = 100,
  // Only a staging table's replay keeps to this.
  min_rest_minutes: RestMinutes = 0,
}

Settings is Json

// The figures replace all of the settings but the outages.
pub type Change = figures(Settings) | add(Outage) | remove(Outage)

pub fn Settings.apply(edit self, change: Change) {
  // An outage stays until it's removed, whatever else is changed.
  claim every outage: Outage {
    @outages.has(outage) == match change {
      :figures(_) => (old @outages).has(outage)
      :add(added) => (old @outages).has(outage) or outage == added
      :remove(removed) => (old @outages).has(outage) and outage != removed
    }
  }

  claim Settings { ..self, outages: [] } == match change {
    :figures(figures) => Settings { ..figures, outages: [] }
    else => Settings { ..old self, outages: [] }
  }

  match change {
    :figures(figures) => self = Settings { ..figures, outages: @outages }
    :add(outage) => {
      @outages.push_unique(outage)
      @outages.sort_by(each => each.from)
    }
    :remove(outage) => @outages.retain(each => each != outage)
  }
}

// Saved settings may have been written by hand, or by another version of the page.
pub fn Settings.fit(self, chiller_count: Int) -> Bool {
  @capacities.size == chiller_count and @outages.all(outage => outage.chiller < chiller_count)
}

// The chillers that are out for any part of the time from `from` until just before `to`.
pub fn out_of_service(outages: [Outage], from: Int, to: Int) -> Lineup {
  require from < to
  claim every chiller in 0..8 {
    result.has(chiller) == (any outage in outages {
      outage.chiller == chiller and outage.from < to and from < outage.to
    })
  }

  var out = nobody
  for outage in outages {
    if max(outage.from, from) < min(outage.to, to) { out = out.plus(outage.chiller) }
  }

  out
}
