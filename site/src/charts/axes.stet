// Round numbers and round times, for the edges of a chart.
import ../files/timestamp { clock_text, date_of, minute_of }
import ../rules/log { Log, minutes_a_day }
import ../words
import ./span { Span }

// The fraction is measured along the axis.
pub data Tick { fraction: F64, label: Text }

pub data Scale { top: F64, step: F64 }

// A scale from zero that covers `highest` in no more than `most_steps` round steps.
pub fn Scale.covering(highest: F64, most_steps: Int) -> Scale {
  least = max(highest / F64(most_steps), 1.0)
  magnitude = 10.0.pow(least.log10().floor()).round()
  step = magnitude * ([1.0, 2.0, 5.0].first_where(factor => magnitude * factor >= least) else 10.0)
  Scale { top: max((highest / step).ceil(), 1.0) * step, step }
}

pub fn Scale.ticks(self) -> List<Tick> {
  List.filled_by((@top / @step).round().to_int_clamped() + 1, index => {
    amount = F64(index) * @step
    Tick { fraction: amount / @top, label: words.whole(amount) }
  })
}

const most_ticks = 9
const week = 7 * minutes_a_day
const tick_minutes = [10, 30, 60, 180, 360, 720, minutes_a_day, 2 * minutes_a_day, week]

// Minutes are counted from a Thursday, so weeks are lined up with the Monday after it.
pub const first_monday = 4 * minutes_a_day

pub fn time_ticks(log: Log, span: Span) -> List<Tick> {
  (from, to) = (log.minute_at(span.first()), log.minute_at(span.end()))
  times = match tick_minutes.first_where(step => (to - from) / step < most_ticks) {
    some(step) => even_times(from, to, step)
    none => month_times(from, to)
  }

  ticks = times.map(((minute, label)) => {
    Tick { fraction: span.fraction(F64(minute - log.first_minute) / F64(log.interval)), label }
  })

  ticks.filter(tick => tick.has_room())
}

// Marks for a chart whose columns are whole days.
pub fn day_ticks(first_minute: Int, days: Int) -> List<Tick> {
  length = days * minutes_a_day
  times = match [1, 2, 7].first_where(step => days / step < most_ticks) {
    some(step) => even_times(first_minute, first_minute + length, step * minutes_a_day)
    none => month_times(first_minute, first_minute + length)
  }

  ticks = times.map(((minute, label)) => Tick {
    fraction: F64(minute - first_minute) / F64(length),
    label,
  })

  ticks.filter(tick => tick.has_room())
}

fn Tick.has_room(self) -> Bool { 0.0 <= @fraction < 0.96 }

fn even_times(from: Int, to: Int, step: Int) -> List<(Int, Text)> {
  var times = List<(Int, Text)>()
  var minute = from + (first_monday - from).floor_mod(step)
  while minute < to {
    date = date_of(minute)
    is_midnight = minute.floor_mod(minutes_a_day) == 0
    times.push(
      (minute, if is_midnight { "{date.day} {words.month(date)}" } else { clock_text(minute) })
    )
    minute += step
  }

  times
}

fn month_times(from: Int, to: Int) -> List<(Int, Text)> {
  months = date_of(from).year_month().through(date_of(to - 1).year_month())
  stride = months.size.ceil_div(13)
  List.filled_by(months.size.ceil_div(stride), index => {
    first = months[index * stride].first_day()
    label = if stride == 1 { Text(words.month(first)) } else { "{words.month(first)} {first.year}" }
    (minute_of(first), label)
  })
}
