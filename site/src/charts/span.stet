// The part of the log that's in view, measured in readings.
import ../files/timestamp { date_of, minute_of }
import ../rules/log { Log, minutes_a_day }

// Zooming in any further would show nothing new.
const fewest_readings = 12.0

pub data Span { from: F64, to: F64 }

pub table Zoom | label: Str {
  everything   | "All"
  month        | "Month"
  week         | "Week"
  day          | "Day"
  hours        | "3 hours"
}

// The nearest span to these ends that lies inside a log of this size.
pub fn Span.within(size: Int, from: F64, to: F64) -> Span {
  all = F64(size)
  width = min(max(to - from, fewest_readings), all)
  start = ((from + to - width) / 2.0).clamp(0.0, all - width)
  Span { from: start, to: min(start + width, all) }
}

// The calendar month, week or day that holds this reading, or the hours on either side of it.
pub fn Span.around(log: Log, position: Int, zoom: Zoom) -> Span {
  minute = log.minute_at(position)
  date = date_of(minute)
  (from, length) = match zoom {
    :everything => (log.first_minute, log.size() * log.interval)
    :month => (minute_of(date.with_day(1)), date.year_month().last_day().day * minutes_a_day)
    :week => (minute_of(date.monday()), 7 * minutes_a_day)
    :day => (minute_of(date), minutes_a_day)
    :hours => (minute - 90, 180)
  }

  Span.within(log.size(), F64(log.position_from(from)), F64(log.position_from(from + length)))
}

pub fn Span.width(self) -> F64 { @to - @from }

// The readings that are at least partly in view are those from `first` until just before `end`.
pub fn Span.first(self) -> Int { @from.floor().to_int_clamped() }

pub fn Span.end(self) -> Int { @to.ceil().to_int_clamped() }

// Where a position is drawn, from 0 at the left edge to 1 at the right.
pub fn Span.fraction(self, position: F64) -> F64 { (position - @from) / @width() }

pub fn Span.reading_at(self, fraction: F64) -> Int {
  (@from + fraction * @width()).floor().to_int_clamped(@first(), @end() - 1)
}

// Magnifies the view by `scale`, and carries what was at `anchor - shift` to `anchor`. Both of
// those are fractions of the width.
pub fn Span.moved(self, size: Int, anchor: F64, shift: F64, scale: F64) -> Span {
  held = @from + (anchor - shift) * @width()
  width = min(max(@width() / scale, fewest_readings), F64(size))
  Span.within(size, held - anchor * width, held + (1.0 - anchor) * width)
}

// A step on the way to another span. The width changes by a steady factor, so that a long zoom
// doesn't rush its last part.
pub fn Span.toward(self, size: Int, goal: Span, progress: F64) -> Span {
  width = @width() * (goal.width() / @width()).pow(progress)
  change = goal.width() - @width()
  along = if change.abs() < 1.0 { progress } else { (width - @width()) / change }
  from = @from + (goal.from - @from) * along
  Span.within(size, from, from + width)
}
