// The whole log as a carpet, with a column for each day and a row for each hour.
import ../rules/log { Log, minutes_a_day }
import ../rules/study { Study }
import ./axes { Scale }
import ./bars { Bar }

pub const shade_count = 4

// An hour with something to save is shaded by how much, and any other by its load.
pub type Shade = gap | idle | load(Int) | avoidable(Int)

// The path is in a box that's a unit wide for each day, and 24 high.
pub data Patch { shade: Shade, path: Text }

// The strongest shade of avoidable power goes up to `top` kilowatts.
pub data Calendar { first_minute: Int, days: Int, top: F64, patches: List<Patch> }

data Hour { load: F64, saved: F64 }

pub fn Calendar.of(study: Study) -> Calendar {
  first_minute = study.log.first_minute.round_down(minutes_a_day)
  days = (study.log.minute_at(study.size() - 1) - first_minute) / minutes_a_day + 1
  hours = List.filled_by(
    days * 24,
    hour => means(study, readings_from(study.log, first_minute + hour * 60)),
  )

  var highest = Hour { load: 1.0, saved: 0.0 }
  for hour in hours.filter_map(each => each) {
    highest = Hour { load: max(highest.load, hour.load), saved: max(highest.saved, hour.saved) }
  }

  top = Scale.covering(highest.saved, 10).top
  shades = hours.map(hour => shade_of(hour, highest.load, top))
  Calendar { first_minute, days, top, patches: patches(shades) }
}

// The readings that begin in the hour from this minute.
fn readings_from(log: Log, minute: Int) -> Bar {
  Bar {
    from: log.position_from(minute).clamp(0, log.size()),
    to: log.position_from(minute + 60).clamp(0, log.size()),
  }
}

fn means(study: Study, bar: Bar) -> Hour? {
  Hour { load: try bar.mean(study, study.load), saved: try bar.mean(study, study.saved) }
}

fn shade_of(hour: Hour?, top_load: F64, top_saved: F64) -> Shade {
  known = hour else return :gap
  if known.saved > 0.0 { return :avoidable(strength(known.saved / top_saved)) }
  if known.load > 0.0 { :load(strength(known.load / top_load)) } else { :idle }
}

fn strength(fraction: F64) -> Int {
  (fraction * F64(shade_count)).ceil().to_int_clamped(1, shade_count)
}

// Hours of one shade that follow each other in a day are drawn as one rectangle.
fn patches(shades: [Shade]) -> List<Patch> {
  var paths = Map<Shade, Text>()
  for day in 0..shades.size / 24 {
    var hour = 0
    for stretch in shades[day * 24..(day + 1) * 24].chunks_by(shade => shade) {
      paths.get_or_insert(stretch[0], "").add("M{day} {hour}h1v{stretch.size}h-1z")
      hour += stretch.size
    }
  }

  paths.map((shade, path) => Patch { shade, path })
}

// The reading to show for a point, which is given as fractions of the width and the height.
pub fn Calendar.reading_at(self, study: Study, across: F64, down: F64) -> Int {
  day = (across * F64(@days)).floor().to_int_clamped(0, @days - 1)
  hour = (down * 24.0).floor().to_int_clamped(0, 23)
  bar = readings_from(study.log, @first_minute + day * minutes_a_day + hour * 60)
  if bar.from < bar.to { bar.highlight(study) } else { min(bar.from, study.size() - 1) }
}

// How far across the carpet a minute's day begins.
pub fn Calendar.fraction(self, minute: Int) -> F64 {
  F64((minute - @first_minute) / minutes_a_day) / F64(@days)
}
