// All that the timeline draws for one span.
import ../rules/study { Study }
import ../rules/totals { Totals }
import ./axes { Scale }
import ./bars { Bar, bars_in }
import ./paths { Block, area, outline, uprights }
import ./span { Span }

pub data LoadChart { scale: Scale, load: Text, capacity: Text }

// What was needed and what was avoidable add up to what was metered. `extra` is where the
// alternative would draw more for a while, to keep to the minimum run.
pub data PowerChart { scale: Scale, needed: Text, avoidable: Text, extra: Text }

pub data Lane {
  running: Text,
  planned: Text,
  unknown: Text,
  outages: Text,
  starts: Text,
  short_starts: Text,
  start_count: Int,
}

pub data Picture { load: LoadChart, power: PowerChart, gaps: Text, lanes: List<Lane> }

// A bar's means, in kilowatts.
data Means { bar: Bar, load: F64, capacity: F64, metered: F64, saved: F64 }

pub fn Picture.of(study: Study, span: Span) -> Picture {
  bars = bars_in(study.log, span)
  means = bars.filter_map(bar => means_of(study, bar))
  gaps = bars.filter(bar => study.known.between(bar.from, bar.to) == 0)
  Picture {
    load: load_chart(span, means),
    power: power_chart(span, means),
    gaps: area(gaps.map(bar => block(span, bar, 0.0, 1.0))),
    lanes: List.filled_by(study.duties.size, chiller => lane(study, span, bars, chiller)),
  }
}

fn means_of(study: Study, bar: Bar) -> Means? {
  Means {
    bar,
    load: try bar.mean(study, study.load),
    capacity: try bar.mean(study, study.capacity),
    metered: try bar.mean(study, study.metered),
    saved: try bar.mean(study, study.saved),
  }
}

fn block(span: Span, bar: Bar, low: F64, high: F64) -> Block {
  Block { left: span.fraction(F64(bar.from)), right: span.fraction(F64(bar.to)), low, high }
}

fn scale_for(means: [Means], highest: fn(Means) -> F64) -> Scale {
  var top = 0.0
  for each in means { top = max(top, highest(each)) }
  Scale.covering(top * 1.02, 5)
}

fn load_chart(span: Span, means: [Means]) -> LoadChart {
  scale = scale_for(means, each => max(each.load, each.capacity))
  LoadChart {
    scale,
    load: area(means.map(each => block(span, each.bar, 0.0, each.load / scale.top))),
    capacity: outline(means.map(each => block(span, each.bar, 0.0, each.capacity / scale.top))),
  }
}

fn power_chart(span: Span, means: [Means]) -> PowerChart {
  scale = scale_for(means, each => max(each.metered, each.metered - each.saved))
  var needed = List<Block>(), avoidable = List<Block>(), extra = List<Block>()
  for each in means {
    (metered, planned) = (each.metered / scale.top, (each.metered - each.saved) / scale.top)
    needed.push(block(span, each.bar, 0.0, min(metered, planned)))
    avoidable.push(block(span, each.bar, planned, metered))
    extra.push(block(span, each.bar, metered, planned))
  }

  PowerChart { scale, needed: area(needed), avoidable: area(avoidable), extra: area(extra) }
}

fn lane(study: Study, span: Span, bars: [Bar], chiller: Int) -> Lane {
  duty = study.duties[chiller]
  runs = study.runs_in(chiller, span.first(), span.end())
  short_runs = study.short_runs_in(chiller, span.first(), span.end())
  Lane {
    running: shares(span, bars, duty.running),
    planned: shares(span, bars, duty.planned),
    unknown: shares(span, bars, duty.unknown),
    outages: outages(study, span, chiller),
    starts: uprights(runs.map(run => span.fraction(F64(run.from)))),
    short_starts: uprights(short_runs.map(run => span.fraction(F64(run.from)))),
    start_count: runs.size,
  }
}

fn shares(span: Span, bars: [Bar], counts: Totals) -> Text {
  area(bars.map(bar => block(span, bar, 0.0, bar.share(counts))))
}

fn outages(study: Study, span: Span, chiller: Int) -> Text {
  var blocks = List<Block>()
  for outage in study.settings.outages {
    (first, end) = study.log.positions_touching(outage.from, outage.to)
    (from, to) = (max(first, span.first()), min(end, span.end()))
    if outage.chiller == chiller and from < to {
      blocks.push(block(span, Bar { from, to }, 0.0, 1.0))
    }
  }

  area(blocks)
}
