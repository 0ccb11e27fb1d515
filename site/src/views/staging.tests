import csv
import test_tabs { BrowserTab, css, open_tab }
import ../browsing {
  add_outage, avoidable, enter_stage, look_at, open_staging, outcome, set_rest, settle, totals,
}
import ../fixture { plain_day }

with test_tabs

fn rows_of(cells: [Text], width: Int) -> List<Text> {
  cells.chunks(width).map(row => row.join(", "))
}

fn by_stage(tab: BrowserTab) -> List<Text> { rows_of(tab.texts(css("#by-stage td")), 5) }

fn by_chiller(tab: BrowserTab) -> List<Text> { rows_of(tab.texts(css("#by-chiller td")), 3) }

fn downloaded(tab: BrowserTab) -> List<Text> {
  tab.click("Download the replay")
  text = tab.downloads().last()?.text() else panic("there's a download")
  expect text.starts_with("\u{feff}")
  (csv.rows(text, ',') catch _ { panic("it's a CSV file") }).map(cells => cells.join(","))
}

fn take_out(tab: BrowserTab, chiller: Str, from: Str, to: Str) {
  look_at(tab, "Plant")
  add_outage(tab, chiller, "2026-06-01T{from}", "2026-06-01T{to}")
  look_at(tab, "Staging")
}

test "a table's saving or loss is shown, and the headline keeps its own" {
  tab = open_staging(plain_day)
  before = totals(tab)
  expect outcome(tab) == ["100 kWh less", "0 min", "1 to the log's 2"]
  expect by_stage(tab) == [
    "0, None, 30 min, 0 kWh, 0 min",
    "1, CH-1, 4 h 30 min, 100 kWh less, 0 min",
    "2, CH-1 + CH-2, 0 min, 0 kWh, 0 min",
  ]

  expect by_chiller(tab) == ["CH-1, 1, 1", "CH-2, 0, 1"] and avoidable(tab) == ["100 kWh less"]
  expect downloaded(tab) == [
    "From,To,Stage,Chillers",
    "2026-06-01 06:00,2026-06-01 06:15,0,None",
    "2026-06-01 06:15,2026-06-01 10:45,1,CH-1",
    "2026-06-01 10:45,2026-06-01 11:00,0,None",
  ]

  enter_stage(tab, 2, "CH-1 CH-2", up: "600", down: "500")
  tab.click("Replay this table")
  expect outcome(tab) == ["125 kWh more", "0 min", "2 to the log's 2"]
  expect downloaded(tab)[2] == "2026-06-01 06:15,2026-06-01 10:45,2,CH-1 + CH-2"
  expect avoidable(tab) == ["100 kWh less"] and totals(tab) == before
}

test "unpriced time is shown in all and by stage, and a held chiller has a row of its own" {
  tab = open_staging(".lHaalHll.")
  expect outcome(tab) == ["0 kWh", "45 min", "3 to the log's 3"]
  expect by_stage(tab)[1..] == ["1, CH-1, 1 h, 0 kWh, 15 min", "2, CH-1 + CH-2, 1 h, 0 kWh, 30 min"]
  expect downloaded(tab)[2..7] == [
    "2026-06-01 06:15,2026-06-01 06:30,1,CH-1",
    "2026-06-01 06:30,2026-06-01 07:15,2,CH-1 + CH-2",
    "2026-06-01 07:15,2026-06-01 07:30,1,CH-1",
    "2026-06-01 07:30,2026-06-01 07:45,2,CH-1 + CH-2",
    "2026-06-01 07:45,2026-06-01 08:00,1,CH-1 + CH-2",
  ]
}

test "the table is replayed when an outage is added" {
  tab = open_staging(".bbbbbbbbaaaaaaaa.")
  expect outcome(tab) == ["80 kWh less", "0 min", "1 to the log's 2"]
  take_out(tab, "0", "06:45", "08:15")
  expect outcome(tab) == ["20 kWh less", "0 min", "3 to the log's 2"]
  take_out(tab, "0", "06:30", "08:15")
  expect outcome(tab) == ["0 kWh", "0 min", "2 to the log's 2"]
}

test "the download has no row for a gap, nor one across it" {
  tab = open_staging(".ll?HH?aal.")
  expect outcome(tab) == ["0 kWh", "30 min", "1 to the log's 1"]
  expect downloaded(tab)[2..6] == [
    "2026-06-01 06:15,2026-06-01 06:45,1,CH-1",
    "2026-06-01 07:00,2026-06-01 07:30,2,CH-1 + CH-2",
    "2026-06-01 07:45,2026-06-01 08:15,2,CH-1 + CH-2",
    "2026-06-01 08:15,2026-06-01 08:30,1,CH-1",
  ]
}

test "a warning says for how long the ratings fell short" {
  tab = open_staging(".aHHaa.")
  tab.click("Remove stage 2")
  tab.click("Replay this table")
  expect outcome(tab) == ["0 kWh", "0 min", "2 to the log's 2"] and tab.count(css(".warning")) == 0
  expect by_stage(tab).size == 2

  take_out(tab, "1", "06:45", "07:30")
  expect outcome(tab) == ["0 kWh", "30 min", "1 to the log's 2"]
  expect tab.texts(css(".warning"))
    == ["For 30 min, the ratings of all the available chillers fell short of the load."]
}

test "the figures and the download follow the rest" {
  tab = open_staging(".laalaaal.")
  enter_stage(tab, 2, "CH-1 CH-2", up: "600", down: "500")
  tab.click("Replay this table")
  set_rest(tab, "15")
  expect outcome(tab)[1] == "1 h 15 min"
  expect downloaded(tab)[5] == "2026-06-01 07:15,2026-06-01 08:00,2,CH-1 + CH-2"

  set_rest(tab, "16")
  expect outcome(tab)[1] == "1 h"
  expect downloaded(tab)[3..7] == [
    "2026-06-01 06:30,2026-06-01 07:00,2,CH-1 + CH-2",
    "2026-06-01 07:00,2026-06-01 07:15,1,CH-1",
    "2026-06-01 07:15,2026-06-01 07:30,2,CH-1",
    "2026-06-01 07:30,2026-06-01 08:00,2,CH-1 + CH-2",
  ]
}

test "a stand-in's time and start are counted, until the rest is set back to 0" {
  tab = open_staging(".bbbbbbbb.aaaaaaaa.")
  tab.click("Remove stage 2")
  tab.click("Replay this table")
  set_rest(tab, "30")
  expect outcome(tab) == ["70 kWh less", "15 min", "3 to the log's 2"]
  expect by_chiller(tab) == ["CH-1, 2, 1", "CH-2, 1, 1"]
  set_rest(tab, "0")
  expect outcome(tab) == ["80 kWh less", "0 min", "2 to the log's 2"]
}

test "a rest changes nothing that another view shows" {
  tab = open_staging(".aaaaaaaa22222222aa2a2aa??2222..")
  name = each("Timeline", "Chillers", "Thresholds", "Starts")
  look_at(tab, name)
  before = tab.screen()
  set_rest(tab, "480")
  look_at(tab, name)
  expect tab.screen() == before
}

test "the figures outlast a refused table and a reload" {
  tab = open_staging(plain_day)
  tab.type("Stage 2 down, kW", "700")
  tab.click("Replay this table")
  expect outcome(tab) == ["100 kWh less", "0 min", "1 to the log's 2"]

  tab.reload()
  settle()
  look_at(tab, "Staging")
  expect outcome(tab) == ["100 kWh less", "0 min", "1 to the log's 2"]
}

test "the engineer's table is replayed on the sample" {
  set_time_limit(120s)
  tab = open_tab("/")
  settle()
  look_at(tab, "Staging")
  expect outcome(tab) == []
  enter_stage(tab, 1, "CH-4")
  enter_stage(tab, 2, "CH-3", up: "600", down: "480")
  enter_stage(tab, 3, "CH-1 CH-3", up: "1,300", down: "1,100")
  enter_stage(tab, 4, "CH-1 CH-2 CH-3", up: "2600", down: "2300")
  enter_stage(tab, 5, "CH-1 CH-2 CH-3 CH-4", up: "3900", down: "3500")
  tab.click("Replay this table")
  expect outcome(tab) == ["94.6 MWh less", "254 h 30 min", "1,162 to the log's 1,406"]

  headline = (avoidable(tab), totals(tab))
  set_rest(tab, "30")
  expect outcome(tab) == ["94.7 MWh less", "272 h 50 min", "1,192 to the log's 1,406"]
  expect (avoidable(tab), totals(tab)) == headline
  expect avoidable(tab) == ["98.9 MWh less"] and totals(tab)[3] == "1,406"
}
