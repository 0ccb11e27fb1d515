// Logs whose times have seconds.
import test_tabs { role }
import ./browsing { drop_file, open_text, open_with, totals }
import ./files/timestamp
import ./fixture { csv_of, minute_at }

// The picture's rows, each written this many seconds after 06:00.
fn timed(picture: Str, seconds_at: fn(Int) -> Int) -> Text {
  lines = csv_of(picture.replace("?", ".")).lines()
  var text = Text(lines[0])
  for at, line in lines[1..] {
    if picture[at] == '?' { continue }
    second = minute_at(0) * 60 + seconds_at(at)
    (_, some(cells)) = line.cut(',') else panic("a row has cells")
    text.add("\n{timestamp.write(second / 60)}:{(second % 60).zero_pad(2)},{cells}")
  }

  text
}

const twenty_starts = "{".aaaa".repeat(20)}."

test "a log whose rows aren't whole minutes apart is refused, with their spacing" with test_tabs {
  spacing = each(30, 90, 450)
  tab = open_with(".aa.")
  drop_file(tab, "fast.csv", timed(twenty_starts, at => at * spacing))
  expect totals(tab)[3] == "1"
  expect tab.has_text(role(:alert), "fast.csv wasn't opened. Its rows are {spacing} seconds apart")
}

test "a logger that drifts or wanders by seconds loses no start" with test_tabs {
  (spacing, wander) = each((60, 0), (120, 0), (301, 0), (300, 20))
  tab = open_text(timed(twenty_starts, at => at * spacing + [1, -1, 0][at % 3] * wander))
  expect totals(tab)[1] == "with no gaps" and totals(tab)[3] == "20"
}
