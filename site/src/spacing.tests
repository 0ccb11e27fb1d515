// Logs whose times have seconds.
import random
import test_tabs { role }
import ./browsing { drop_file, open_text, open_with, totals }
import ./files/log_file { FileRefusal, read_log }
import ./files/timestamp
import ./fixture { csv_of, csv_with_times, minute_at, plain_day }
import ./rules/starts { find_starts, state_of }

// The picture's rows, each written this many seconds after 06:00.
fn timed(picture: Str, seconds_at: fn(Int) -> Int) -> Text {
  csv_with_times(picture, at => {
    second = minute_at(0) * 60 + seconds_at(at)
    "{timestamp.write(second / 60)}:{(second % 60).zero_pad(2)}"
  })
}

const twenty_starts = "{".aaaa".repeat(20)}."

test "a log whose rows aren't whole minutes apart is refused, with their spacing" with test_tabs {
  spacing = each(30, 90, 450)
  tab = open_with(".aa.")
  drop_file(tab, "fast.csv", timed(twenty_starts, at => at * spacing))
  expect totals(tab)[3] == "1"
  expect tab.has_text(role(:alert), "fast.csv wasn't opened. Its rows are {spacing} seconds apart")
}

test "a logger that drifts or wanders by seconds loses no start" with test_tabs {
  (spacing, wander) = each((60, 0), (120, 0), (301, 0), (300, 20))
  tab = open_text(timed(twenty_starts, at => at * spacing + [1, -1, 0][at % 3] * wander))
  expect totals(tab)[1] == "with no gaps" and totals(tab)[3] == "20"
}

fn starts_in(text: Str) -> Int {
  find_starts(read_log(text).log.chillers[0].readings.map(each => state_of(each, 10_000))).size
}

type Minutes = Int where 1 <= it <= 60
type Second = Int where 0 <= it <= 59

// It has 19 starts, since the twentieth is lost in the gap.
const with_a_gap = "{".aaaa".repeat(10)}.??aa{".aaaa".repeat(9)}."

test "an evenly spaced log is refused with its spacing, unless that's close to whole minutes" (
  minutes: Minutes,
  phase: Second,
) {
  for short in 0..60 {
    spacing = minutes * 60 - short
    text = timed(with_a_gap, at => phase + at * spacing)
    is_close = short <= 5 or (short >= 55 and minutes > 1)
    starts = starts_in(text) catch refusal {
      expect not is_close
        and refusal.message.starts_with("Its rows are {spacing.with_noun("second")} apart")
      continue
    }

    expect is_close and starts <= 19
    if short == 0 { expect starts == 19 }
  }
}

type Wander = Int where 0 <= it <= 20
type Pattern = List<Wander> where 1 <= it.size <= 8

test "however a logger wanders around whole minutes, its log is read as if it were on time" (
  minutes: Minutes,
  pattern: Pattern,
  seed: u8,
) {
  var rng = random.new(Int(seed))
  (is_repeating, spacing) = (each(true, false), minutes * 60)
  late = List.filled_by(with_a_gap.size, at => {
    2 * (if is_repeating { pattern[at % pattern.size] } else { rng.below(21) }) - 20
  })

  expect read_log(timed(with_a_gap, at => at * spacing + late[at]))
    == read_log(timed(with_a_gap, at => at * spacing))
}

test "a log that's over within a minute is refused with its spacing too" {
  expect read_log(timed(".aa.", at => at * 5)) fails FileRefusal {
    message: "Its rows are 5 seconds apart, and they have to be a whole number of minutes apart.",
  }
}

test "rows that are about an hour apart are refused as too far apart, or as not whole minutes" {
  (spacing, message) = each(
    (3630, "Its rows are 61 minutes apart, and the most is 60."),
    (
      3570,
      "Its rows are 3,570 seconds apart, and they have to be a whole number of minutes apart.",
    ),
  )

  expect read_log(timed(".aaaa.", at => at * spacing)) fails FileRefusal { message }
}

test "one stray date makes a log too long, and the refusal gives it" {
  stray_row = csv_with_times(".", _ => "2000-01-01 00:00").lines()[1]
  expect read_log("{csv_of(plain_day)}\n{stray_row}") fails FileRefusal {
    message: "It runs from 2000-01-01 to 2026-06-01, which is more than 530,000 intervals.",
  }
}

test "an odd spacing is found though many rows are lost, or each wanders a little" {
  spacing = each(30, 90, 450)
  expect read_log(timed(".aa?a".repeat(20), at => at * spacing)) fails FileRefusal { .. }
  expect read_log(timed(twenty_starts, at => at * spacing + at % 3)) fails FileRefusal { .. }
}

test "a row that's written twice, a second apart, doesn't set the spacing" {
  doubled = twenty_starts.bytes.flat_map(mark => [mark, mark]).utf8_lossy()
  expect starts_in(timed(doubled, at => at / 2 * 300 + at % 2)) == 20
}
