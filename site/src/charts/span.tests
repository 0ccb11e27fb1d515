import ../fixture { study_of }

test "zooming keeps the reading under the pointer where it is" {
  span = Span { from: 100.0, to: 500.0 }
  expect span.moved(1000, 0.25, 0.0, 2.0) == Span { from: 150.0, to: 350.0 }
  expect span.moved(1000, 0.5, 0.125, 1.0) == Span { from: 50.0, to: 450.0 }
  expect span.moved(1000, 0.25, 0.0, 1000.0) == Span { from: 197.0, to: 209.0 }
}

test "a day, a week and a month follow the calendar" {
  // The log begins at 06:00 on Monday 1 June, with 96 readings a day.
  log = study_of(".".repeat(96 * 70)).log
  spans = Zoom.all.map(zoom => Span.around(log, 96 * 31, zoom))
  expect spans.map(span => (span.first() + 24, span.end() + 24)) == [
    (24, 96 * 70 + 24),
    (96 * 30, 96 * 61),
    (96 * 28, 96 * 35),
    (96 * 31, 96 * 32),
    (96 * 31 + 18, 96 * 31 + 30),
  ]
}

test "the day of a reading at ten to midnight has that reading in it" {
  log = Log { ..study_of(".".repeat(200)).log, first_minute: 5 }
  span = Span.around(log, 95, :day)
  expect (span.first(), span.end()) == (0, 96)

  next = Span.around(log, 191, :day)
  expect (next.first(), next.end()) == (96, 192)
}

type Interval = Int where 1 <= it <= 60

test "a day's view has just that day's readings, and every zoom has the reading that it's for" (
  interval: Interval,
  first_minute: u16,
  one: u16,
) {
  condenser: List<F64?> = List.filled(5000, none)
  log = Log { first_minute, interval, chillers: [], condenser }
  position = Int(one) % log.size()
  for span in Zoom.all.map(zoom => Span.around(log, position, zoom)) {
    expect span.first() <= position < span.end()
  }

  // At either end of the log, the view is moved inside it.
  day = Span.around(log, position, :day)
  if day.first() == 0 or day.end() == log.size() { return }
  for at in day.first() - 1..=day.end() {
    is_same_day = date_of(log.minute_at(at)) == date_of(log.minute_at(position))
    expect is_same_day == (day.first() <= at < day.end())
  }
}

data Gesture { anchor: i8, shift: i8, scale: u8 }

test "no gesture takes the view outside the log" (extra: u16, gestures: List<Gesture>) {
  size = 2 + Int(extra)
  var span = Span.within(size, 0.0, F64(size))
  for gesture in gestures {
    (anchor, shift) = (F64(gesture.anchor) / 100.0, F64(gesture.shift) / 30.0)
    next = span.moved(size, anchor, shift, (F64(gesture.scale) + 1.0) / 16.0)
    for each in [next, span.toward(size, next, 0.3)] {
      expect 0 <= each.first() <= each.reading_at(anchor) < each.end() <= size
    }

    span = next
  }
}
