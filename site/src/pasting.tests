// Two exports in one file, the second pasted under the first with its own heading row.
import test_tabs { css, role }
import ./browsing { avoidable, drop_file, open_rated, totals }
import ./fixture { june_csv, plain_day, with_third_chiller }

// The plain day, and under it the same from 11:00, which has its heading row at line 22.
fn pasted(change: fn(Str) -> Text) -> Text {
  lines = june_csv(plain_day.repeat(2)).lines()
  second = (lines[..1].list() + lines[21..].list()).join("\n")
  "{lines[..21].join("\n")}\n{change(second)}"
}

fn with_chillers_swapped(text: Str) -> Text {
  rows = text.lines().map(line => {
    cells = line.split(',').list()
    [cells[..2], cells[6..], cells[2..6]].map(part => part.join(",")).join(",")
  })

  rows.join("\n")
}

fn in_cubic_meters(text: Str) -> Text {
  text.replace("flow", "flow (m³/h)").replace(",30,12,", ",108,12,").replace(",15,12,", ",54,12,")
}

test "a second export with other columns is refused, and the open log stays" with test_tabs {
  tab = open_rated(june_csv(plain_day))
  text = each(pasted(with_chillers_swapped), pasted(in_cubic_meters), pasted(with_third_chiller))
  drop_file(tab, "both.csv", text)
  expect totals(tab) == ["2,828 kWh", "with no gaps", "640 kWh", "2"]
  expect tab.has_text(role(:alert), "both.csv wasn't opened. The headings at line 22 ")
}

fn reworded(text: Str) -> Text {
  text
    .replace("entering", "return")
    .replace("leaving", "supply")
    .replace("2 power", "2 power,Notes")
}

fn with_remark_for_headings(text: Str) -> Text {
  "CH-1 flow meter replaced\n{text.lines()[1..].join("\n")}"
}

test "a second export with the same columns is read, however they're worded" with test_tabs {
  tab = open_rated(
    each(pasted(text => Text(text)), pasted(reworded), pasted(with_remark_for_headings))
  )
  expect totals(tab) == ["5,657 kWh", "with no gaps", "1,280 kWh", "4"]
  expect avoidable(tab) == ["200 kWh less"]
}
