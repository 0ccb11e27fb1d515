// A long span has more readings than pixels, so they're gathered into bars of a round length.
import ../rules/log { Log, minutes_a_day }
import ../rules/study { Study }
import ../rules/totals { Totals }
import ./axes { first_monday }
import ./span { Span }

const most_bars = 760.0
const bar_minutes = [5, 15, 30, 60, 120, 180, minutes_a_day, 7 * minutes_a_day]

// The readings from `from` until just before `to`.
pub data Bar { from: Int, to: Int }

pub fn readings_a_bar(log: Log, span: Span) -> Int {
  least = (span.width() / most_bars).ceil().to_int_clamped(1)
  if least == 1 { return 1 }
  bar_minutes.map(minutes => log.readings_in(minutes)).first_where(size => size >= least) else least
}

// Bars are lined up with the clock and not with the view, so they hold still during a drag.
pub fn bar_at(log: Log, span: Span, position: Int) -> Bar {
  size = readings_a_bar(log, span)
  from = position - (position - log.position_from(first_monday)).floor_mod(size)
  Bar { from: max(from, 0), to: min(from + size, log.size()) }
}

pub fn bars_in(log: Log, span: Span) -> List<Bar> {
  var bars = List<Bar>(), position = span.first()
  while position < span.end() {
    bar = bar_at(log, span, position)
    bars.push(bar)
    position = bar.to
  }

  bars
}

// The share of the bar's readings that these totals count.
pub fn Bar.share(self, counts: Totals) -> F64 { F64(counts.between(@from, @to)) / F64(@to - @from) }

// The mean in kilowatts over the readings that are known, or none if the bar is all gap.
pub fn Bar.mean(self, study: Study, watts: Totals) -> F64? {
  known = study.known.between(@from, @to)
  if known == 0 { none } else { F64(watts.between(@from, @to)) / F64(known) / 1000.0 }
}

// The reading that's most worth a look, which has the largest saving or else the highest load.
pub fn Bar.highlight(self, study: Study) -> Int {
  interest = List.filled_by(@to - @from, offset => {
    at = @from + offset
    (study.plan.savings[at], study.history.snapshots[at]?.demand.load else -1)
  })

  @from + (interest.find_max_by(each => each) else panic("a bar has a reading"))
}
