// A plant's readings, laid out at even intervals so that a missing row shows as a gap.
import ./reading { Reading }

pub const minutes_a_day = 1440

// Every combination of chillers is tried, and six of them already have 63.
pub const most_chillers = 6
pub const longest_interval = 60

// This is enough for a leap year of readings a minute apart.
pub const most_readings = 530_000

// A logger that drifts may take this many seconds more or less than its interval.
const most_drift = 5

// Times are minutes since 1970, on the plant's own clock. A row has the nearest one, and its
// seconds only show how far apart the rows are.
pub data Row { minute: Int, seconds_past: Int = 0, readings: List<Reading>, condenser: F64? = none }

pub data Chiller { name: Text, readings: List<Reading> }

pub data Log {
  first_minute: Int,
  interval: Int,
  chillers: List<Chiller>,
  // The temperature of the water from the cooling towers, in degrees Celsius.
  condenser: List<F64?>,
  // How many times had rows that disagree, as when the clocks go back. They're left as gaps.
  conflicts: Int = 0,
} where 1 <= interval <= longest_interval

pub type LogError =
  | too_few_rows
  | too_sparse(minutes: Int)
  | not_whole_minutes(seconds: Int)
  | too_long(first: Int, last: Int)

pub fn Log.size(self) -> Int { @condenser.size }

pub fn Log.minute_at(self, position: Int) -> Int { @first_minute + position * @interval }

// The position whose interval holds this minute, which may be outside the log.
pub fn Log.position_of(self, minute: Int) -> Int { (minute - @first_minute).floor_div(@interval) }

// The first position that begins at this minute or later, which may be outside the log.
pub fn Log.position_from(self, minute: Int) -> Int { @position_of(minute - 1) + 1 }

// The first position and the end of the readings that overlap these minutes, kept inside the log.
pub fn Log.positions_touching(self, from: Int, to: Int) -> (Int, Int) {
  (@position_of(from).clamp(0, @size()), @position_from(to).clamp(0, @size()))
}

// How many readings it takes to cover this long.
pub fn Log.readings_in(self, minutes: Int) -> Int {
  claim (result - 1) * @interval < minutes <= result * @interval

  minutes.ceil_div(@interval)
}

// The energy in a sum of powers, each of which lasts for one interval.
pub fn Log.kilowatt_hours(self, watts: Int) -> F64 { F64(watts) * F64(@interval) / 60_000.0 }

// The row is within half an interval of this time. A tie goes to the later time.
spec fn Row.is_near(self, minute: Int, interval: Int) -> Bool {
  -interval <= 2 * (@minute - minute) < interval
}

// The slot has one of the rows for its time if they all agree, and otherwise it has none.
spec fn Slot.is_for(self, rows: [Row], minute: Int, interval: Int) -> Bool {
  match self {
    :empty => every row in rows { not row.is_near(minute, interval) }
    :row(index) => 0 <= index < rows.size
      and rows[index].is_near(minute, interval)
      and every row in rows {
        if row.is_near(minute, interval) { row.readings == rows[index].readings }
      }
    :conflict => any one in rows {
      any other in rows {
        one.is_near(minute, interval)
          and other.is_near(minute, interval)
          and one.readings != other.readings
      }
    }
  }
}

// The row is for this position, and no other row for it disagrees.
spec fn Log.is_settled_by(self, row: Row, rows: [Row], at: Int) -> Bool {
  minute = @first_minute + at * @interval
  row.is_near(minute, @interval) and every other in rows {
    if other.is_near(minute, @interval) { other.readings == row.readings }
  }
}

// The rows may be in any order, and each goes to the nearest even interval.
pub fn Log.from_rows(names: [Text], rows: [Row]) -> Log {
  claim if succeeds {
    result.chillers.size == names.size
      and every chiller in result.chillers { chiller.readings.size == result.size() }
  }

  // A gap is never filled in.
  claim if succeeds {
    every chiller in result.chillers {
      every at, reading in chiller.readings {
        reading == Reading {} or any row in rows { result.is_settled_by(row, rows, at) }
      }
    }
  }

  // A good row is never lost, and each of its readings goes to its own chiller.
  claim if succeeds {
    every index, chiller in result.chillers {
      every at, reading in chiller.readings {
        every row in rows {
          if result.is_settled_by(row, rows, at) { row.readings.get(index) == reading }
        }
      }
    }
  }

  claim if succeeds {
    every row in rows {
      any at in 0..result.size() {
        row.is_near(result.first_minute + at * result.interval, result.interval)
      }
    }
  }

  minutes = rows.map(row => row.minute).sorted()
  usual = usual_interval(minutes)
  if usual is some(apart) and apart > longest_interval { fail LogError.too_sparse(apart) }
  if odd_spacing(rows, usual else 1) is some(seconds) { fail LogError.not_whole_minutes(seconds) }
  interval = usual else fail LogError.too_few_rows

  phase = usual_phase(minutes, interval)
  (earliest, latest) = (minutes[0], minutes[minutes.size - 1])
  first_minute = phase + nearest_step(earliest - phase, interval) * interval
  size = nearest_step(latest - first_minute, interval) + 1
  if size > most_readings { fail LogError.too_long(earliest, latest) }

  slots = slots_for(rows, first_minute, interval, size)
  Log {
    first_minute,
    interval,
    chillers: List.filled_by(names.size, chiller => Chiller {
      name: names[chiller],
      readings: slots.map(slot => {
        if slot is :row(index) { rows[index].readings[chiller] } else { Reading {} }
      }),
    }),
    condenser: slots.map(slot => if slot is :row(index) { rows[index].condenser } else { none }),
    conflicts: slots.count(slot => slot is :conflict),
  }
}

type Slot = empty | row(Int) | conflict

fn slots_for(rows: [Row], first_minute: Int, interval: Int, size: Int) -> List<Slot> {
  require interval >= 1
  claim result.size == size
  claim every at, slot in result { slot.is_for(rows, first_minute + at * interval, interval) }
  claim every row in rows {
    any at in 0..size { row.is_near(first_minute + at * interval, interval) }
  }

  var slots = List.filled(size, Slot.empty)
  for index, row in rows {
    // Each slot is right for the rows that have been placed so far.
    invariant every at, slot in slots {
      slot.is_for(rows[..index], first_minute + at * interval, interval)
    }

    invariant every done in rows[..index] {
      any at in 0..size { done.is_near(first_minute + at * interval, interval) }
    }

    position = nearest_step(row.minute - first_minute, interval)
    prove every at in 0..size {
      row.is_near(first_minute + at * interval, interval) == (at == position)
    }

    slots[position] = match slots[position] {
      :empty => :row(index)
      :row(other) if rows[other].readings == row.readings => :row(other)
      else => :conflict
    }
  }

  slots
}

// The median, which a logger that's sometimes late won't move. Gaps may be most of the steps, so
// it leaves out those that are half as long again as the commonest.
fn usual_interval(sorted_minutes: [Int]) -> Int? {
  var steps = List<Int>()
  for at in 1..sorted_minutes.size {
    step = sorted_minutes[at] - sorted_minutes[at - 1]
    if step > 0 { steps.push(step) }
  }

  steps.sort()
  commonest = (try steps.chunks_by(step => step).max_by(same => same.size))[0]
  steps.retain(step => 2 * step < 3 * commonest)
  steps[(steps.size - 1) / 2]
}

// The seconds between rows, if that isn't close to whole minutes. A logger that wanders may seldom
// take a whole-minute step, and a few late rows may move the mean, so both have to be off.
fn odd_spacing(rows: [Row], interval: Int) -> Int? {
  steps = steps_without_gaps(rows.map(row => row.minute * 60 + row.seconds_past).sorted(), interval)
  total = steps.sum()
  if steps.is_empty() or is_near_whole_minutes(total, steps.size) { return none }

  // The median goes by time and not by count, so that a burst of rows doesn't set it.
  var covered = 0
  for step in steps.sorted() {
    covered += step
    if 2 * covered >= total {
      return if is_near_whole_minutes(step, 1) { none } else { step }
    }
  }

  panic("the steps add up to their total")
}

// A gap is half as long again as the interval, both as it's written and in whole minutes.
fn steps_without_gaps(sorted_seconds: [Int], interval: Int) -> List<Int> {
  var steps = List<Int>()
  for at in 1..sorted_seconds.size {
    (before, after) = (sorted_seconds[at - 1], sorted_seconds[at])
    rounded = (nearest_step(after, 60) - nearest_step(before, 60)) * 60
    if before < after and 2 * min(after - before, rounded) < 3 * interval * 60 {
      steps.push(after - before)
    }
  }

  steps
}

// Whether steps that take this many seconds in all average close to one or more whole minutes.
fn is_near_whole_minutes(seconds: Int, steps: Int) -> Bool {
  minutes = max(1, nearest_step(seconds, steps * 60))
  (seconds - minutes * steps * 60).abs() <= most_drift * steps
}

// A logger may write at five past and twenty past, and not on the quarter hour.
fn usual_phase(minutes: [Int], interval: Int) -> Int {
  var counts = List.filled(interval, 0)
  for minute in minutes { counts[minute.floor_mod(interval)] += 1 }
  counts.find_max_by(count => count) else panic("an interval is at least a minute")
}

fn nearest_step(minutes: Int, interval: Int) -> Int { (minutes + interval / 2).floor_div(interval) }
