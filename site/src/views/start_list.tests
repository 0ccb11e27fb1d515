import test_tabs { css }
import ../browsing { look_at, open_plant, open_rated, open_with, settle }
import ../fixture { csv_of, morning }

with test_tabs

test "every start is listed in order, with how its run ended" {
  tab = open_with(morning)
  look_at(tab, "Starts")
  expect tab.texts(css("#starts h2")) == ["4 starts"]
  expect tab.texts(css("#starts tbody td")) == [
    "Mon 1 Jun 2026, 06:15", "CH-1", "Stop not seen", "at least 5 h 45 min", "629 kW",
    "Mon 1 Jun 2026, 08:15", "CH-2", "Long enough", "2 h", "629 kW",
    "Mon 1 Jun 2026, 10:45", "CH-2", "Too short", "15 min", "629 kW",
    "Mon 1 Jun 2026, 11:15", "CH-2", "Too short", "15 min", "629 kW",
  ]
}

test "a start in a gap has no load, and two at one time are in the log's order" {
  tab = open_rated(csv_of(".faa.2a2"))
  look_at(tab, "Starts")
  expect tab.texts(css("#starts tbody td")) == [
    "Mon 1 Jun 2026, 06:15", "CH-1", "Long enough", "45 min", "unknown",
    "Mon 1 Jun 2026, 07:15", "CH-1", "Stop not seen", "at least 45 min", "629 kW",
    "Mon 1 Jun 2026, 07:15", "CH-2", "Too short", "15 min", "629 kW",
    "Mon 1 Jun 2026, 07:45", "CH-2", "Stop not seen", "at least 15 min", "629 kW",
  ]
}

test "a run is too short by the minimum time that was entered" {
  (minutes, outcome) = each(("120", "Long enough"), ("121", "Too short"))
  tab = open_plant()
  tab.type("Minimum running time, minutes", minutes)
  tab.click("Apply")
  settle()
  look_at(tab, "Starts")
  expect tab.texts(css("#starts tbody td"))[6..9] == ["CH-2", outcome, "2 h"]
}

test "a start leads to its place on the timeline" {
  tab = open_with(morning)
  look_at(tab, "Starts")
  tab.click("Mon 1 Jun 2026, 10:45")
  settle()
  expect tab.texts(css("#period")) == ["Mon 1 Jun 2026, 09:15 to 12:15"]
  expect tab.is_focused(css("#touchpad"))
}

test "a chiller that's only ever found running has no starts" {
  tab = open_with("aaa??...??aaa")
  look_at(tab, "Starts")
  expect tab.is_visible("No chiller was seen to start.")
}
