import test_tabs { BrowserTab, css, open_tab }
import ../browsing { add_outage, avoidable, look_at, open_plant, open_rated, settle, totals }
import ../fixture { csv_of, csv_with_times, morning, plain_day }

with test_tabs

test "an outage takes away the savings that needed its chiller, until it's removed" {
  tab = open_plant()
  add_outage(tab, "CH-1", "2026-06-01T12:00", "2026-06-02T09:00")
  settle()
  expect avoidable(tab) == ["125 kWh less"]
  expect tab.texts(css("#outages small")) == [
    "Mon 1 Jun 2026, 12:00 to Tue 2 Jun 2026, 09:00",
    "The log shows it running for 1 h of this.",
  ]

  tab.click("Remove the outage of CH-1 from Mon 1 Jun 2026, 12:00")
  settle()
  expect avoidable(tab) == ["150 kWh less"]

  tab.click("Undo")
  settle()
  expect avoidable(tab) == ["125 kWh less"]
}

test "a chiller that's switched off for its outage doesn't blank the plant" {
  (headings, some(rows)) = csv_of(plain_day).cut('\n') else panic("a log has rows")
  tab = open_rated(
    "{headings},CH-3 flow,CH-3 entering,CH-3 leaving,CH-3 power\n{rows.replace("\n", ",,,,\n")},,,,"
  )

  add_outage(tab, "CH-3", "2026-06-01T06:00", "2026-06-01T11:00")
  settle()
  expect totals(tab) == ["2,828 kWh", "with no gaps", "640 kWh", "2"]
  expect avoidable(tab) == ["100 kWh less"]

  tab.click("Remove the outage of CH-3 from Mon 1 Jun 2026, 06:00")
  settle()
  expect totals(tab) == ["0 kWh", "5 h of gaps left out", "0 kWh", "2"]
}

test "a blank chiller is a gap only outside its outage, and coming back running is no start" {
  (back_at, cooling, gaps, electricity) = each(
    ("08:00", "1,414 kWh", "with no gaps", "295 kWh"),
    ("07:30", "1,100 kWh", "30 min of gaps left out", "235 kWh"),
  )

  tab = open_rated(csv_of(".axxxxxx22."))
  add_outage(tab, "CH-2", "2026-06-01T06:30", "2026-06-01T{back_at}")
  settle()
  expect totals(tab) == [cooling, gaps, electricity, "1"]
  look_at(tab, "Chillers")
  expect [0, 1].map(n => tab.texts(css(".chiller-card.chiller-{n} dd"))[1]) == ["1", "0"]
}

// What the file's notes and the outage form say of the clock.
fn clock_notes(tab: BrowserTab) -> List<Text> { tab.texts(css(".notes li, #outages form .note")) }

test "a log whose offsets change for the summer says which clock it's on" {
  (second_hour, is_changed) = each(("03:MM+02:00", true), ("02:MM+01:00", false))
  times = ["01:MM+01:00", second_hour].flat_map(hour => {
    ["00", "15", "30", "45"].map(minute => "2026-03-29T{hour.replace("MM", minute)}")
  })

  tab = open_rated(csv_with_times("..aaaaa.", at => times[at]))
  expect (totals(tab)[1], totals(tab)[3]) == ("with no gaps", "1")
  expect clock_notes(tab).count(note => note.contains("ll times are at UTC+01:00"))
    == 2 * Int(is_changed)
  expect tab.has_text(css("main"), "clock") == is_changed
}

test "a replay that's on show takes in an outage that Undo brings back" {
  tab = open_plant()
  add_outage(tab, "CH-1", "2026-06-01T12:00", "2026-06-01T14:00")
  settle()
  tab.click("Remove the outage of CH-1 from Mon 1 Jun 2026, 12:00")
  look_at(tab, "Thresholds")
  tab.type("Step up above", "700")
  tab.type("Step down below", "650")
  settle()
  expect tab.texts(css("#replay dd")).last() == "150 kWh less"

  tab.click("Undo")
  settle()
  expect tab.texts(css("#replay dd")).last() == "125 kWh less"
}

test "an outage is drawn in its own lane, and is given as the reason for ruling a chiller out" {
  tab = open_plant()
  add_outage(tab, "CH-2", "2026-06-01T06:00", "2026-06-01T10:00")
  settle()
  look_at(tab, "Timeline")
  expect tab.attribute(css(".chiller-1 path.outage"), "d") == "M0 0V0H500V100H0Z"
  expect tab.texts(css("#ruled-out li")) == ["CH-2: CH-2 is out of service"]
}

test "an outage that's incomplete, backward or outside the log is explained" {
  tab = open_plant()
  var mistakes = List<Text>()
  for to in ["", "2025-03-02T11:00", "2025-03-02T13:00"] {
    add_outage(tab, "CH-1", "2025-03-02T12:00", to)
    mistakes.extend(tab.texts(css("#mistake")))
  }

  settle()
  expect tab.count(css("#outages li")) == 0
    and mistakes == [
      "Give a date and a time for both ends.",
      "It has to come back after it goes out.",
      "That's outside this log, which covers Mon 1 Jun 2026, 06:00 to 14:00.",
    ]
}

test "changes that are made in a hurry all count, and the same outage counts once" {
  tab = open_plant()
  add_outage(tab, "CH-1", "2026-06-01T12:00", "2026-06-01T14:00")
  add_outage(tab, "CH-1", "2026-06-01T12:00", "2026-06-01T14:00")
  add_outage(tab, "CH-2", "2026-06-01T06:00", "2026-06-01T07:00")
  tab.click("Apply")
  settle()
  expect tab.texts(css("#outages strong")) == ["CH-2", "CH-1"]
}

test "an outage isn't given to a log that was opened while it waited" {
  tab = open_plant()
  tab.add_file("other.csv", "text/csv", csv_of(morning).bytes)
  tab.drop_files(css("h1"), ["other.csv"])
  add_outage(tab, "CH-1", "2026-06-01T12:00", "2026-06-01T14:00")
  settle()
  expect tab.has_text(css("#source"), "other.csv") and tab.count(css("#outages li")) == 0
}

test "two tabs don't lose each other's outages" {
  first = open_plant()
  second = open_tab("/")
  settle()
  look_at(second, "Plant")
  add_outage(first, "CH-1", "2026-06-01T12:00", "2026-06-01T14:00")
  add_outage(second, "CH-2", "2026-06-01T06:00", "2026-06-01T07:00")
  settle()
  first.reload()
  settle()
  look_at(first, "Plant")
  expect first.texts(css("#outages strong")) == ["CH-2", "CH-1"]
}

test "outages still add up when the browser can't save them" {
  tab = open_plant()
  add_outage(tab, "CH-1", "2026-06-01T06:00", "2026-06-01T06:30")
  settle()
  tab.set_storage_full(true)
  add_outage(tab, "CH-2", "2026-06-01T07:00", "2026-06-01T08:00")
  settle()
  add_outage(tab, "CH-1", "2026-06-01T12:00", "2026-06-01T14:00")
  settle()
  expect tab.texts(css("#outages strong")) == ["CH-1", "CH-2", "CH-1"]
}
