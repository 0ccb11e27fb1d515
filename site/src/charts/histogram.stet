// The loads at which a threshold's switches were made, with steps up above and steps down below.
import ../rules/study { Study }
import ../rules/thresholds/threshold { Switch, Threshold }
import ./axes { Scale }
import ./paths { Block, area }

const bin_count = 80

// The rapid switches are drawn over all of them.
pub data Half { all: Text, rapid: Text }

// The loads are in kilowatts, and `tallest` switches fill a half from top to bottom.
pub data Histogram { loads: Scale, tallest: Int, ups: Half, downs: Half }

pub fn Histogram.of(study: Study, threshold: Threshold) -> Histogram {
  heaviest = (threshold.ups + threshold.downs).map(switch => switch.load).max() else 0
  widest = max(heaviest, study.history.fleet.capacity(threshold.smaller))
  loads = Scale.covering(F64(widest) / 1000.0, 8)
  tallest = (counts(threshold.ups, loads) + counts(threshold.downs, loads)).max() else 1
  Histogram {
    loads,
    tallest,
    ups: half(threshold.ups, loads, tallest),
    downs: half(threshold.downs, loads, tallest),
  }
}

fn counts(switches: [Switch], loads: Scale) -> List<Int> {
  var bins = List.filled(bin_count, 0)
  for switch in switches {
    fraction = F64(switch.load) / 1000.0 / loads.top
    bins[(fraction * F64(bin_count)).floor().to_int_clamped(0, bin_count - 1)] += 1
  }

  bins
}

fn half(switches: [Switch], loads: Scale, tallest: Int) -> Half {
  rapid = switches.filter(switch => switch.is_rapid)
  Half {
    all: columns(counts(switches, loads), tallest),
    rapid: columns(counts(rapid, loads), tallest),
  }
}

fn columns(bins: [Int], tallest: Int) -> Text {
  width = 1.0 / F64(bin_count)
  area(List.filled_by(bin_count, bin => {
    left = F64(bin) * width
    Block { left, right: left + 0.9 * width, high: F64(bins[bin]) / F64(tallest) }
  }))
}
