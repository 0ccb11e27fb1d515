// The weather and the cooling load of a made-up office tower.
import math { tau }
import random { Rng }
import ../rules/log { minutes_a_day }

const computer_rooms = 190.0

// The weather and the building's wish for cooling, which wander from one reading to the next.
pub type Tower { rng: Rng, warm_spell: F64 = 0.0, bustle: F64 = 0.0 }

// These are in kilowatts and degrees Celsius.
pub data Conditions { load: F64, condenser: F64 }

pub fn Tower.new() -> Tower { Tower { rng: random.new(2026) } }

// The minute is counted from the start of the year.
pub fn Tower.advance(edit self, minute: Int) -> Conditions {
  @warm_spell = @warm_spell * 0.9985 + 0.15 * jitter(edit @rng)
  @bustle = @bustle * 0.45 + 0.045 * jitter(edit @rng)

  day = F64(minute) / F64(minutes_a_day)
  hour = F64(minute % minutes_a_day) / 60.0
  season = -(tau * (day - 18.0) / 365.0).cos()
  outdoors = 16.0 + 9.5 * season + 4.0 * (tau * (hour - 15.0) / 24.0).cos() + @warm_spell

  people = occupancy(minute / minutes_a_day, hour)
  offices = people * (620.0 + 105.0 * max(outdoors - 8.0, 0.0))
  fabric = (1.0 - people) * 32.0 * max(outdoors - 14.0, 0.0)

  // On cold nights the cooling towers manage without any chiller.
  is_free = people < 0.05 and outdoors < 8.0
  load = min((offices + fabric) * (1.0 + @bustle) + computer_rooms, 4600.0)
  Conditions {
    load: if is_free { 0.0 } else { load },
    condenser: max(10.5 + 0.66 * outdoors, 18.5),
  }
}

// The year begins on a Thursday.
fn occupancy(day: Int, hour: F64) -> F64 {
  share = match day % 7 {
    2 => 0.3
    3 => 0.0
    else => 1.0
  }

  share * min((hour - 6.0) / 3.0, (20.5 - hour) / 3.5).clamp(0.0, 1.0)
}

// A random number whose mean is 0 and whose standard deviation is 1.
pub fn jitter(edit rng: Rng) -> F64 { (rng.float() - 0.5) * 3.464 }
