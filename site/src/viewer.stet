// Where the engineer is looking: the tab, the span in view, and the reading that's picked out.
import ./charts/bars { Bar }
import ./charts/span { Span, Zoom }
import ./rules/log { Log, minutes_a_day }
import ./rules/study { Study }

const glide_milliseconds = 400.0

pub table Tab | label: Str {
  timeline    | "Timeline"
  chillers    | "Chillers"
  thresholds  | "Thresholds"
  starts      | "Starts"
  staging     | "Staging"
  plant       | "Plant"
}

pub var tab = Tab.timeline
pub var span = Span { from: 0.0, to: 1.0 }
pub var chosen = 0
pub var hovered: Int? = none

pub live inspected = @hovered else @chosen

// A new log opens at its most wasteful day.
pub fn reset(study: Study) {
  glide.stop()
  @chosen = most_wasteful_day(study).highlight(study)
  @span = Span.around(study.log, @chosen, :day)
  @hovered = none
}

fn most_wasteful_day(study: Study) -> Bar {
  readings = study.log.readings_in(minutes_a_day)
  days = List.filled_by(study.size().ceil_div(readings), day => {
    Bar { from: day * readings, to: min((day + 1) * readings, study.size()) }
  })

  days.max_by(day => study.saved.between(day.from, day.to)) else panic("a log has readings")
}

pub fn select_tab(next: Tab) { (@tab, @hovered) = (next, none) }

// Brings the timeline into sight from anywhere on the page.
pub fn visit(log: Log, position: Int, zoom: Zoom) {
  @tab = :timeline
  zoom_to(log, position, zoom)
  Window.scroll_into_view("timeline")
  Window.focus("touchpad")
}

pub fn hover(position: Int?) { @hovered = position }

// The view follows if the reading is outside it.
pub fn choose(log: Log, position: Int) {
  (@chosen, @hovered) = (position.clamp(0, log.size() - 1), none)
  if @span.first() <= @chosen < @span.end() { return }
  half = @span.width() / 2.0
  glide(log.size(), Span.within(log.size(), F64(@chosen) - half, F64(@chosen) + half))
}

pub fn zoom_to(log: Log, position: Int, zoom: Zoom) {
  (@chosen, @hovered) = (position, none)
  glide(log.size(), Span.around(log, position, zoom))
}

// The chosen reading, unless the view has been dragged away from it.
pub fn point_of_interest() -> Int {
  if @span.first() <= @chosen < @span.end() { @chosen } else { @span.reading_at(0.5) }
}

pub fn drag(size: Int, anchor: F64, shift: F64, scale: F64) {
  glide.stop()
  @span = @span.moved(size, anchor, shift, scale)
  @hovered = none
}

action glide(size: Int, goal: Span) {
  restart if running

  if not Window.matches_media("(prefers-reduced-motion: reduce)") {
    (origin, began) = (@span, await Window.next_frame())
    loop {
      progress = (await Window.next_frame() - began) / glide_milliseconds
      if progress >= 1.0 { break }
      @span = origin.toward(size, goal, progress * progress * (3.0 - 2.0 * progress))
    }
  }

  @span = goal
}
