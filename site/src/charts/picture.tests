import ../fixture { minute_at, morning, study_of }
import ../rules/settings { Outage }
import ./tracing { heights_at }

const whole_morning = Span { from: 0.0, to: 32.0 }

// The levels of a path over the middle of one of the morning's readings, out of `top`.
fn levels(path: Str, reading: Int, top: F64) -> List<Int> {
  heights_at(path, (F64(reading) + 0.5) / 32.0, top)
}

test "the avoidable power is shaded between the alternative and the meter" {
  power = Picture.of(study_of(morning), whole_morning).power
  expect power.scale.top == 200.0
  expect levels(power.needed, 10, 200.0) == [0, 120]
  expect levels(power.avoidable, 10, 200.0) == [120, 170]
  expect levels(power.avoidable, 5, 200.0) == []
  expect power.extra == ""
}

test "a gap is shaded, and no load, capacity or power is drawn across it" {
  picture = Picture.of(study_of(morning), whole_morning)
  top = picture.load.scale.top

  // The load is read in half kilowatts, since it's 628.5.
  expect levels(picture.load.load, 26, 2.0 * top) == [0, 1257]
  expect levels(picture.load.capacity, 26, top) == [1400]
  for path in [picture.load.load, picture.load.capacity, picture.power.needed] {
    expect levels(path, 25, top) == []
  }

  expect picture.gaps == "M750 0V0H812.5V100H750Z"
}

test "a lane has its own chiller's runs, starts and outages" {
  outage = Outage { chiller: 1, from: minute_at(-4), to: minute_at(3) + 1 }
  [a, b] = Picture.of(study_of(morning, outages: [outage]), whole_morning).lanes else return
  expect (a.starts, a.short_starts, a.outages) == ("M31.25 0V100", "", "")
  expect (b.start_count, b.short_starts) == (3, "M593.75 0V100M656.25 0V100")
  expect (levels(b.unknown, 24, 1.0), levels(b.unknown, 23, 1.0)) == ([0, 1], [])
  expect b.outages == "M0 0V0H125V100H0Z"
  expect (levels(b.running, 10, 1.0), levels(b.planned, 10, 1.0)) == ([0, 1], [])
}

test "a zoomed lane marks a start in its first or last reading, and none outside it" {
  // CH-2 starts at readings 9, 19 and 21, and the last two of those runs are short.
  study = study_of(morning)
  marks = [(9.0, 19.0), (10.0, 20.0), (20.0, 30.0)].map(((from, to)) => {
    b = Picture.of(study, Span { from, to }).lanes[1]
    (b.start_count, b.starts, b.short_starts)
  })

  expect marks
    == [(1, "M0 0V100", ""), (1, "M900 0V100", "M900 0V100"), (1, "M100 0V100", "M100 0V100")]
}

test "a long span is drawn in means, which a gap doesn't drag down" {
  // Each hour has two readings of both chillers, one of CH-1 alone, and one that's missing.
  study = study_of("{"a".repeat(12)}{"22a?".repeat(400)}aaaa")
  picture = Picture.of(study, Span { from: 0.0, to: 1616.0 })
  expect heights_at(picture.power.needed, 0.5001, picture.power.scale.top) == [0, 153]
  expect heights_at(picture.lanes[1].running, 0.5001, 100.0) == [0, 50]
}

test "a long span shades the mean of what was avoidable" {
  power = Picture.of(study_of("22aa".repeat(404)), Span { from: 0.0, to: 1616.0 }).power
  expect heights_at(power.needed, 0.5001, power.scale.top) == [0, 120]
  expect heights_at(power.avoidable, 0.5001, power.scale.top) == [120, 145]
}

test "a reading at which the alternative draws more is drawn above the meter" {
  power = Picture.of(study_of("aaaaaaa222g222".pad_end(32, fill: '.')), whole_morning).power
  expect levels(power.needed, 10, power.scale.top) == [0, 100]
  expect levels(power.extra, 10, power.scale.top) == [100, 120]
  expect levels(power.avoidable, 10, power.scale.top) == []
}
