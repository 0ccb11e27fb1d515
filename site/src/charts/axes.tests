import ../fixture { study_of }

fn labels_up_to(highest: F64) -> List<Text> {
  Scale.covering(highest, 4).ticks().map(tick => tick.label)
}

test labels_up_to {
  0.0    => ["0", "1"]
  170.0  => ["0", "50", "100", "150", "200"]
  4100.0 => ["0", "2,000", "4,000", "6,000"]
}

test "times are marked in hours, Mondays or months, to suit the view" {
  log = study_of(".".repeat(96 * 100)).log
  evening = time_ticks(log, Span { from: 48.0, to: 96.0 })
  expect evening.map(tick => (tick.fraction, tick.label))
    == [(0.0, "18:00"), (0.25, "21:00"), (0.5, "2 Jun"), (0.75, "03:00")]
  expect time_ticks(log, Span { from: 0.0, to: 2400.0 }).map(tick => tick.label)
    == ["8 Jun", "15 Jun", "22 Jun"]
  expect time_ticks(log, Span { from: 0.0, to: 9600.0 }).map(tick => tick.label)
    == ["Jul", "Aug", "Sep"]
}
