// What each chiller was seen to do, as curves for one band of weather and as a map of all of them.
import ../rules/curve {
  Band, Cell, Curve, Observation, band_count, degrees_a_band, step_count, unknown_band,
}
import ../rules/history { observations }
import ../rules/study { Study }
import ./axes { Scale, Tick }
import ./paths { Point, dots, line }

// The charts go a little past a chiller's rating, as its cells do.
const widest_load = 1.2
const most_dots = 500
pub const shade_count = 5

pub data Trace { readings: Text, cells: Text, line: Text }

pub data Curves { scale: Scale, traces: List<Trace> }

// The path is in a box with a unit for each cell, and the warmest band is at the top.
pub data Patch { shade: Int, path: Text }

pub fn load_ticks() -> List<Tick> {
  List.filled_by(5, n => Tick { fraction: F64(n) * 0.25 / widest_load, label: "{n * 25}%" })
}

pub fn band_label(band: Band) -> Text {
  if band == unknown_band { return "Unknown" }
  "{band * degrees_a_band}–{(band + 1) * degrees_a_band} °C"
}

// The bands in which anything was learned, from the coolest.
pub fn learned_bands(study: Study) -> List<Band> {
  List.filled_by(band_count, band => Band(band)).filter(band => cell_count(study, band) > 0)
}

pub fn cell_count(study: Study, band: Band) -> Int {
  study.history.fleet.curves.sum(curve => curve.cells_in(band).size)
}

// The lowest and highest efficiency of any cell, so that all chillers and bands share one scale.
pub fn efficiency_range(study: Study) -> (F64, F64) {
  var lowest = F64.infinity(), highest = 0.0
  for curve in study.history.fleet.curves {
    for cell in learned_bands(study).flat_map(band => curve.cells_in(band)) {
      (lowest, highest) =
        (min(lowest, cell.typical.efficiency()), max(highest, cell.typical.efficiency()))
    }
  }

  (min(lowest, highest), highest)
}

pub fn Curves.of(study: Study, band: Band) -> Curves {
  scale = Scale.covering(efficiency_range(study).1 * 1.02, 6)
  traces = List.filled_by(study.duties.size, chiller => trace(study, chiller, band, scale))
  Curves { scale, traces }
}

fn trace(study: Study, chiller: Int, band: Band, scale: Scale) -> Trace {
  curve = study.history.fleet.curves[chiller]
  cells = curve.cells_in(band)
  seen = observations(study.log, study.settings, chiller).filter(each => each.band == band)
  stride = max(seen.size.ceil_div(most_dots), 1)
  Trace {
    readings: dots(List.filled_by(seen.size / stride, n => point(curve, seen[n * stride], scale))),
    cells: dots(cells.map(cell => point(curve, cell.typical, scale))),
    line: unbroken(curve, cells)
      .map(group => line(group.map(cell => point(curve, cell.typical, scale))))
      .join(""),
  }
}

fn point(curve: Curve, seen: Observation, scale: Scale) -> Point {
  Point { x: F64(seen.load) / F64(curve.capacity) / widest_load, y: seen.efficiency() / scale.top }
}

// A line never crosses loads that weren't seen, since that would suggest they're credited.
fn unbroken(curve: Curve, cells: [Cell]) -> List<List<Cell>> {
  var groups = List<List<Cell>>(), next_step = -1
  for cell in cells {
    step = curve.step_of(cell)
    if step == next_step { groups[groups.size - 1].push(cell) } else { groups.push([cell]) }
    next_step = step + 1
  }

  groups
}

pub fn coverage(study: Study, chiller: Int) -> List<Patch> {
  curve = study.history.fleet.curves[chiller]
  (lowest, highest) = efficiency_range(study)
  var paths = Map<Int, Text>()
  for row, band in learned_bands(study).reversed() {
    for cell in curve.cells_in(band) {
      fraction = (cell.typical.efficiency() - lowest) / max(highest - lowest, 0.001)
      shade = (fraction * F64(shade_count)).ceil().to_int_clamped(1, shade_count)
      paths.get_or_insert(shade, "").add("M{curve.step_of(cell)} {row}h1v1h-1z")
    }
  }

  paths.map((shade, path) => Patch { shade, path })
}

// All the cooling that it delivered in steady running, for all the electricity that took.
pub fn overall_efficiency(study: Study, chiller: Int) -> F64? {
  seen = observations(study.log, study.settings, chiller)
  if seen.is_empty() { return none }
  F64(seen.sum(each => Int(each.load))) / F64(seen.sum(each => Int(each.power)))
}
