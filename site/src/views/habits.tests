import csv
import test_tabs { css }
import ../browsing { avoidable, look_at, open_rated, open_with, settle }
import ../fixture { csv_of, morning }

with test_tabs

test "the morning's one habit has all of its waste, and leads to its worst instance" {
  tab = open_with(morning)
  expect tab.texts(css("#habits tbody td"))
    == ["One too many", "CH-1 + CH-2", "CH-1", "629 kW", "3 h", "150 kWh", "1 Jun 2026"]
  expect tab.has_text(css("#habits"), "the alternative makes 1 start to the log's 4.")

  tab.click("Next start")
  tab.click("1 Jun 2026")
  settle()
  expect tab.texts(css("#inspector h2")) == ["Mon 1 Jun 2026, 08:15"]
}

test "a habit is named for the wrong chiller, or for how many too few or too many ran" {
  (picture, chillers, name, ran, instead, energy) = each(
    (".aaaaaaaabbbbbbbb..", 2, "Wrong chiller", "CH-2", "CH-1", "80 kWh"),
    (".eeeeeeeeaaaaaaaa..", 2, "One too few", "CH-1", "CH-1 + CH-2", "30 kWh"),
    (".aaaaaaaa33333333..", 3, "2 too many", "CH-1 + CH-2 + CH-3", "CH-1", "120 kWh"),
  )

  tab = open_rated(csv_of(picture, chillers: chillers))
  look_at(tab, "Timeline")
  expect tab.texts(css("#habits tbody td"))
    == [name, ran, instead, "629 kW", "2 h", energy, "1 Jun 2026"]
}

test "an alternative that keeps the right chiller on saves the wrong one's start" {
  tab = open_rated(csv_of(".aaaaaaaabbbbbbbb.."))
  look_at(tab, "Timeline")
  expect tab.has_text(css("#habits"), "the alternative makes 1 start to the log's 2.")
}

test "the download has every instance" {
  tab = open_with(morning)
  tab.click("Download every instance")
  rows = csv.rows(tab.downloads()[0].text(), ',')
  expect rows[1..].map(cells => cells.join(",")) == [
    "2026-06-01 08:15,2026-06-01 10:15,CH-1 + CH-2,CH-1,100.00",
    "2026-06-01 10:45,2026-06-01 11:00,CH-1 + CH-2,CH-1,12.50",
    "2026-06-01 11:15,2026-06-01 11:30,CH-1 + CH-2,CH-1,12.50",
    "2026-06-01 13:00,2026-06-01 13:30,CH-1 + CH-2,CH-1,25.00",
  ]
}

test "a plant with no habits says so" {
  tab = open_with("aaaa")
  expect tab.is_visible("The alternative is the same as the log.")
  expect tab.is_disabled("Download every instance")
}

test "an alternative that's the same as the log has its starts, whichever cells are blank" {
  (picture, counts) = each(
    ("yxxyyxxyyxxy", "3 starts to the log's 3"),
    ("..faaa..", "1 start to the log's 1"),
    ("..yy2222", "1 start to the log's 1"),
    (".aaxxaa.", "1 start to the log's 1"),
    ("..??aaaa", "0 starts to the log's 0"),
  )

  tab = open_with(picture)
  expect tab.is_visible("The alternative is the same as the log.")
  expect tab.has_text(css("#habits"), "the alternative makes {counts}.")
}

test "an alternative that saves a start still makes the one that was logged in a gap" {
  tab = open_with(".aaaaaaaa22222222aa.yxxy")
  expect avoidable(tab) == ["100 kWh less"]
  expect tab.has_text(css("#habits"), "the alternative makes 2 starts to the log's 3.")
}
