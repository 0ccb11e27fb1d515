import ../lineup { lineup_of }

// The log runs the larger for 1,000 readings at a time, and only it can carry the last of them.
test "the largest log is followed under the longest minimum run, though each stretch ends badly" {
  set_time_limit(120s)
  (smaller, larger) = (lineup_of([each(0, 2)]), lineup_of([0, 1]))
  logged = List.filled_by(529 * 1001, at => if at % 1001 == 1000 { nobody } else { larger })
  course = Course {
    smaller,
    larger,
    logged,
    wanted: logged.map(lineup => if lineup == nobody { none } else { smaller }),
    may_trade: List.filled_by(logged.size, at => at % 1001 < 999),
    min_run: 480,
  }

  stretch = List.filled(520, smaller) + List.filled(480, larger) + [nobody]
  expect course.follow() == stretch.repeat(529)
}
