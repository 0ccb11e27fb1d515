import test_tabs { BrowserTab, css }
import ../browsing { drop_file, open_with, settle }
import ../fixture { csv_of, morning }

with test_tabs

fn shown(tab: BrowserTab) -> List<Text> { tab.texts(css("#inspector h2, #finding")) }

fn step(tab: BrowserTab, readings: Int) {
  for _ in 0..readings { tab.click("Next reading") }
}

test "the most wasteful reading is compared with every other combination" {
  tab = open_with(morning)
  expect shown(tab) == ["Mon 1 Jun 2026, 08:15", "CH-1 would have drawn 50 kW less."]
  expect tab.texts(css("#facts dd")) == ["629 kW", "170 kW", "22.0 °C"]
  expect tab.texts(css("#choices :is(.caption, b, .power)"))
    == ["CH-1", "instead", "120 kW", "CH-1 + CH-2", "ran", "170 kW"]
  expect tab.texts(css("#ruled-out li")) == ["CH-2: Too small for the load"]
}

test "a reading with nothing to save, a gap and a stopped plant each say so" {
  tab = open_with(morning)
  step(tab, 8)
  expect shown(tab) == ["Mon 1 Jun 2026, 10:15", "Nothing that's allowed would have drawn less."]
  step(tab, 7)
  expect shown(tab)[1] == "Readings are missing here, so nothing is compared."
  expect tab.count(css("#choices")) == 0
  step(tab, 7)
  expect shown(tab)[1] == "No chiller was running." and tab.is_disabled("Next reading")
}

test "a saving that wouldn't last the minimum run isn't counted" {
  tab = open_with(".aaaaaaa.2.")
  step(tab, 8)
  expect shown(tab)[1]
    == "CH-1 would draw less, but a change wouldn't pay or could cut a run short."
}

test "a flow meter that reads zero isn't taken for waste" {
  tab = open_with("....")
  drop_file(tab, "stuck.csv", csv_of("2222").replace(",15,12,7", ",0,12,7"))
  expect shown(tab)[1] == "A running chiller's readings can't be right, so nothing is compared."
  expect tab.count(css("#verdict mark")) == 0
}

test "the buttons visit every start, and skip the one that a gap only seems to be" {
  tab = open_with(morning)
  tab.click("Previous start")
  var visited = List<Text>()
  expect tab.is_disabled("Previous start")
  loop {
    visited.push(shown(tab)[0].replace("Mon 1 Jun 2026, ", ""))
    if tab.is_disabled("Next start") { break }
    tab.click("Next start")
  }

  expect visited == ["06:15", "08:15", "10:45", "11:15"]
  settle()
  expect tab.texts(css("#period")) == ["Mon 1 Jun 2026, 09:45 to 12:45"]
}

test "the pointer shows a reading only while it's over the timeline" {
  tab = open_with(morning)
  tab.point_at(css("#touchpad"), 2.0, 50.0)
  expect shown(tab)[0] == "Mon 1 Jun 2026, 06:00"
  tab.hover(css("h1"))
  expect shown(tab)[0] == "Mon 1 Jun 2026, 08:15"
}

test "a reading that the alternative holds through at a loss says so" {
  tab = open_with("aaaaaaa222g222")
  step(tab, 3)
  expect shown(tab)[1] == "The alternative holds CH-1 here, at 20 kW more."
}
