// A plant's readings, laid out at even intervals so that a missing row shows as a gap.
import ./grid { Grid, divide_to_nearest, longest_interval }
import ./reading { Reading }

pub const minutes_a_day = 1440

// Every combination of chillers is tried, and six of them already have 63.
pub const most_chillers = 6

// Times are minutes since 1970, on the plant's own clock. A row has the nearest one, and its
// seconds only show how far apart the rows are.
pub data Row { minute: Int, seconds_past: Int = 0, readings: List<Reading>, condenser: F64? = none }

pub data Chiller { name: Text, readings: List<Reading> }

pub data Log {
  first_minute: Int,
  interval: Int,
  chillers: List<Chiller>,
  // The temperature of the water from the cooling towers, in degrees Celsius.
  condenser: List<F64?>,
  // How many times had rows that disagree, as when the clocks go back. They're left as gaps.
  conflicts: Int = 0,
} where 1 <= interval <= longest_interval

pub fn Log.size(self) -> Int { @condenser.size }

pub fn Log.minute_at(self, position: Int) -> Int { @first_minute + position * @interval }

// The position whose interval holds this minute, which may be outside the log.
pub fn Log.position_of(self, minute: Int) -> Int { (minute - @first_minute).floor_div(@interval) }

// The first position that begins at this minute or later, which may be outside the log.
pub fn Log.position_from(self, minute: Int) -> Int { @position_of(minute - 1) + 1 }

// The first position and the end of the readings that overlap these minutes, kept inside the log.
pub fn Log.positions_touching(self, from: Int, to: Int) -> (Int, Int) {
  (@position_of(from).clamp(0, @size()), @position_from(to).clamp(0, @size()))
}

// How many readings it takes to cover this long.
pub fn Log.readings_in(self, minutes: Int) -> Int {
  claim (result - 1) * @interval < minutes <= result * @interval

  minutes.ceil_div(@interval)
}

// The energy in a sum of powers, each of which lasts for one interval.
pub fn Log.kilowatt_hours(self, watts: Int) -> F64 { F64(watts) * F64(@interval) / 60_000.0 }

// The row is within half an interval of this time. A tie goes to the later time.
spec fn Row.is_near(self, minute: Int, interval: Int) -> Bool {
  -interval <= 2 * (@minute - minute) < interval
}

// The slot has one of the rows for its time if they all agree, and otherwise it has none.
spec fn Slot.is_for(self, rows: [Row], minute: Int, interval: Int) -> Bool {
  match self {
    :empty => every row in rows { not row.is_near(minute, interval) }
    :row(index) => 0 <= index < rows.size
      and rows[index].is_near(minute, interval)
      and every row in rows {
        if row.is_near(minute, interval) { row.readings == rows[index].readings }
      }
    :conflict => any one in rows {
      any other in rows {
        one.is_near(minute, interval)
          and other.is_near(minute, interval)
          and one.readings != other.readings
      }
    }
  }
}

// The row is for this position, and no other row for it disagrees.
spec fn Log.is_settled_by(self, row: Row, rows: [Row], at: Int) -> Bool {
  minute = @first_minute + at * @interval
  row.is_near(minute, @interval) and every other in rows {
    if other.is_near(minute, @interval) { other.readings == row.readings }
  }
}

// The rows may be in any order, and each goes to the nearest even interval.
pub fn Log.from_rows(names: [Text], rows: [Row]) -> Log {
  claim if succeeds {
    result.chillers.size == names.size
      and every chiller in result.chillers { chiller.readings.size == result.size() }
  }

  // A gap is never filled in.
  claim if succeeds {
    every chiller in result.chillers {
      every at, reading in chiller.readings {
        reading == Reading {} or any row in rows { result.is_settled_by(row, rows, at) }
      }
    }
  }

  // A good row is never lost, and each of its readings goes to its own chiller.
  claim if succeeds {
    every index, chiller in result.chillers {
      every at, reading in chiller.readings {
        every row in rows {
          if result.is_settled_by(row, rows, at) { row.readings.get(index) == reading }
        }
      }
    }
  }

  claim if succeeds {
    every row in rows {
      any at in 0..result.size() {
        row.is_near(result.first_minute + at * result.interval, result.interval)
      }
    }
  }

  Grid { first_minute, interval, size } =
    Grid.of(rows.map(row => row.minute * 60 + row.seconds_past))
  slots = slots_for(rows, first_minute, interval, size)
  Log {
    first_minute,
    interval,
    chillers: List.filled_by(names.size, chiller => Chiller {
      name: names[chiller],
      readings: slots.map(slot => {
        if slot is :row(index) { rows[index].readings[chiller] } else { Reading {} }
      }),
    }),
    condenser: slots.map(slot => if slot is :row(index) { rows[index].condenser } else { none }),
    conflicts: slots.count(slot => slot is :conflict),
  }
}

type Slot = empty | row(Int) | conflict

fn slots_for(rows: [Row], first_minute: Int, interval: Int, size: Int) -> List<Slot> {
  require interval >= 1
  claim result.size == size
  claim every at, slot in result { slot.is_for(rows, first_minute + at * interval, interval) }
  claim every row in rows {
    any at in 0..size { row.is_near(first_minute + at * interval, interval) }
  }

  var slots = List.filled(size, Slot.empty)
  for index, row in rows {
    // Each slot is right for the rows that have been placed so far.
    invariant every at, slot in slots {
      slot.is_for(rows[..index], first_minute + at * interval, interval)
    }

    invariant every done in rows[..index] {
      any at in 0..size { done.is_near(first_minute + at * interval, interval) }
    }

    position = divide_to_nearest(row.minute - first_minute, interval)
    prove every at in 0..size {
      row.is_near(first_minute + at * interval, interval) == (at == position)
    }

    slots[position] = match slots[position] {
      :empty => :row(index)
      :row(other) if rows[other].readings == row.readings => :row(other)
      else => :conflict
    }
  }

  slots
}
