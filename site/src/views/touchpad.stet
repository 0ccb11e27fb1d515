// A clear sheet over the timeline, which takes its gestures and keys and shows its cursor.
import extra/gestures { Motion }
import ../charts/bars { bar_at }
import ../charts/span { Zoom }
import ../rules/log { minutes_a_day }
import ../rules/study { Study }
import ../viewer

pub view Touchpad(study: Frozen<Study>) {
  var pointers = gestures.Pointers.new()
  var taps = gestures.Taps.new()

  live cursor = viewer.span.fraction(F64(viewer.inspected) + 0.5)

  fn reading_under(event: PointerEvent) -> Int {
    position = viewer.span.reading_at(event.x / event.width)
    found = bar_at(study.log, viewer.span, position).highlight(study.value)
    found.clamp(viewer.span.first(), viewer.span.end() - 1)
  }

  fn follow(motion: Motion, width: F64) {
    viewer.drag(study.size(), motion.x / width, motion.dx / width, motion.scale)
  }

  fn move(event: PointerEvent) {
    if @pointers.move(event) is some(motion) {
      follow(motion, event.width)
    } else if not event.touch and @pointers.count() == 0 {
      viewer.hover(reading_under(event))
    }
  }

  fn lift(event: PointerEvent) {
    if not @pointers.lift(event) { return }
    if @taps.is_double(event) {
      viewer.zoom_to(study.log, reading_under(event), closer_zoom(study.value))
    } else {
      viewer.choose(study.log, reading_under(event))
    }
  }

  // A wheel that's only turned up or down is left to scroll the page.
  fn turn_wheel(event: PointerEvent) {
    motion = gestures.wheel(event)
    if motion.scale == 1.0 and motion.dx.abs() <= motion.dy.abs() { return }
    event.prevent_default()
    follow(motion, event.width)
  }

  fn press_key(event: KeyEvent) {
    motion = gestures.key(event, 1.0, 1.0) else return
    if motion.dy != 0.0 { return }
    event.prevent_default()
    follow(motion, 1.0)
  }

  <div
    id="touchpad"
    tabindex="0"
    role="application"
    aria-label="Timeline. The left and right arrows move it, plus and minus zoom, and 0 shows it all."
    on.pointerdown={if event.button == 0 { @pointers.press(event) }}
    on.pointermove={move(event)}
    on.pointerup={lift(event)}
    on.pointercancel={@pointers.cancel(event)}
    on.pointerleave={viewer.hover(none)}
    on.wheel={turn_wheel(event)}
    on.keydown={press_key(event)}
  >
    if 0.0 <= @cursor <= 1.0 { <div class="cursor" style.left="{@cursor * 100.0}%"></div> }
  </div>
}

fn closer_zoom(study: Study) -> Zoom {
  days = viewer.span.width() * F64(study.log.interval) / F64(minutes_a_day)
  if days > 45.0 {
    :month
  } else if days > 10.0 {
    :week
  } else if days > 1.5 {
    :day
  } else {
    :hours
  }
}
