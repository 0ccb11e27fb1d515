import test_tabs { css, open_tab }
import ./browsing { drop_file, enter_stage, look_at, open_with, outcome, set_rest, settle }
import ./files/timestamp
import ./fixture { minute_at }

with test_tabs

test "the sample year can be downloaded and opened again, with the same totals" {
  set_time_limit(180s)
  tab = open_tab("/")
  settle()
  before = tab.texts(css("#totals dd"))
  tab.click("How it works")
  tab.click("Download the sample year")
  tab.click("Done")
  drop_file(tab, "tower.csv", tab.downloads()[0].text())

  // The file has no ratings or outages, so only the avoidable share may differ.
  after = tab.texts(css("#totals dd"))
  expect tab.has_text(css("#source"), "tower.csv")
  expect after[..3] == before[..3] and after[4..] == before[4..]
}

// All six chillers are stopped for the first hour of each ten, and then carry 105 kW each on 20 kW.
fn largest_file() -> Text {
  var text = "Time"
  for n in 1..=6 { text.add(",C{n} flow,C{n} entering,C{n} leaving,C{n} power") }
  (stopped, running) = (",0,9,9,0".repeat(6), ",5,9,4,20".repeat(6))
  first = minute_at(0)
  for minute in 0..529_800 {
    text.add(
      "\n{timestamp.write(first + minute)}{if minute % 600 < 60 { stopped } else { running }}"
    )
  }

  text
}

test "the largest log opens, and its starts are counted exactly, in a replay too" {
  set_time_limit(300s)
  tab = open_with("....")
  drop_file(tab, "largest.csv", largest_file())
  expect tab.texts(css("#totals dd"))[2..5] == ["954 MWh", "0.0% avoidable", "5,298"]

  // The ratings are guessed at 110 kW, so the load needs all six, and nothing can be saved.
  look_at(tab, "Staging")
  enter_stage(tab, 1, "C1")
  tab.click("Replay this table")
  tab.click("Suggest a table")
  settle()
  expect tab.has_text(css("#stage-status"), "No table was found")
  expect outcome(tab) == ["0 kWh", "0 min", "5,298 to the log's 5,298"]

  // Each stop lasts just an hour, so the load cuts every rest short.
  set_rest(tab, "480")
  expect outcome(tab) == ["0 kWh", "0 min", "5,298 to the log's 5,298"]
}
