import test_tabs { BrowserTab, css, wait }
import ../browsing { drop_file, open_with, settle }
import ../charts/tracing { heights_at }
import ../fixture { csv_of, morning }

with test_tabs

fn heading(tab: BrowserTab) -> List<Text> { tab.texts(css("#period, #in-view")) }

fn path(tab: BrowserTab, selector: Str) -> Text {
  tab.attribute(css(selector), "d") else panic("a path has a shape")
}

fn point_across(tab: BrowserTab, fraction: F64) {
  tab.point_at(css("#touchpad"), tab.bounding_box(css("#touchpad")).width * fraction, 50.0)
}

test "the timeline shades the morning's waste, and marks CH-2's starts" {
  tab = open_with(morning)
  expect heading(tab)
    == ["Mon 1 Jun 2026, 06:00 to 14:00", "150 kWh avoidable of 985 kWh · 4 starts, 2 short"]
  expect tab.texts(css("#power .level")) == ["0", "50", "100", "150", "200"]
  expect heights_at(path(tab, "#power path.avoidable"), 0.33, 200.0) == [120, 170]
  expect heights_at(path(tab, "#power path.needed"), 0.33, 200.0) == [0, 120]

  // The load is read in half kilowatts. The ratings are guessed to be 630 and 320 kW.
  expect tab.texts(css("#load .level")).last() == "1,000"
  expect heights_at(path(tab, "#load path.cooling"), 0.33, 2000.0) == [0, 1257]
  expect heights_at(path(tab, "#load path.capacity"), 0.33, 1000.0) == [950]

  expect heights_at(path(tab, ".chiller-1 path.running"), 0.33, 1.0) == [0, 1]
  expect path(tab, ".chiller-1 path.planned") == "M812.5 0V0H875V100H812.5Z"
  expect path(tab, ".chiller-1 path.starts") == "M281.25 0V100M593.75 0V100M656.25 0V100"
  expect path(tab, ".chiller-1 path.short-starts") == "M593.75 0V100M656.25 0V100"
}

test "a chiller that's seen to run in a gap is underlined, since the alternative runs it too" {
  tab = open_with(".yxx.ff.")
  expect path(tab, ".chiller-0 path.planned") == "M250 0V0H500V100H250ZM625 0V0H875V100H625Z"
  expect path(tab, ".chiller-1 path.planned") == ""
}

test "a click picks a time to zoom in on, and the totals follow the view" {
  tab = open_with(morning)
  point_across(tab, 20.5 / 32.0)
  tab.pointer_down()
  tab.pointer_up()
  tab.click("3 hours")
  settle()
  expect heading(tab)
    == ["Mon 1 Jun 2026, 09:30 to 12:30", "63 kWh avoidable of 363 kWh · 2 starts, 2 short"]
}

test "the totals take in the first reading in view, and the last" {
  // CH-2 starts at 08:15 and at 10:45.
  (reading, hours) = each((14.5, "08:00 to 11:00"), (15.5, "08:15 to 11:15"))
  tab = open_with(morning)
  point_across(tab, reading / 32.0)
  tab.pointer_down()
  tab.pointer_up()
  tab.click("3 hours")
  settle()
  expect heading(tab)
    == ["Mon 1 Jun 2026, {hours}", "113 kWh avoidable of 473 kWh · 2 starts, 1 short"]
}

test "the keys zoom and move, and stop at the ends of the log" {
  tab = open_with(morning)
  tab.press_in(css("#touchpad"), "+")
  for _ in 0..10 { tab.press_in(css("#touchpad"), "right") }
  expect heading(tab)[0].ends_with("to 14:00") and not heading(tab)[0].contains("06:00")
  tab.press_in(css("#touchpad"), "0")
  expect heading(tab)[0] == "Mon 1 Jun 2026, 06:00 to 14:00"
}

test "a drag moves the view, and one that's interrupted lets go" {
  tab = open_with(morning)
  tab.click("3 hours")
  settle()
  expect heading(tab)[0] == "Mon 1 Jun 2026, 06:45 to 09:45"

  width = tab.bounding_box(css("#touchpad")).width
  tab.finger_down(css("#touchpad"), width * 0.9, 50.0)
  tab.finger_move(css("#touchpad"), width * 0.9 - width * 4.5 / 12.0, 50.0)
  tab.cancel_touch()
  point_across(tab, 0.1)
  expect heading(tab)[0] == "Mon 1 Jun 2026, 07:45 to 11:00"
}

test "a double click zooms in" {
  tab = open_with(morning)
  tab.double_click(css("#touchpad"))
  settle()
  expect tab.attribute("3 hours", "aria-pressed") == "true"
}

test "a short log that's opened in the middle of a zoom is shown whole" {
  tab = open_with(morning.repeat(20))
  tab.click("3 hours")
  wait(100ms)
  drop_file(tab, "brief.csv", csv_of("aa"))
  expect heading(tab)[0] == "Mon 1 Jun 2026, 06:00 to 06:30"
}

test "a pinch zooms in between the fingers" {
  tab = open_with(morning)
  (pad, width) = (css("#touchpad"), tab.bounding_box(css("#touchpad")).width)
  tab.finger_down(pad, width * 0.4, 50.0, finger: 1)
  tab.finger_down(pad, width * 0.6, 50.0, finger: 2)
  tab.finger_move(pad, width * 0.29, 50.0, finger: 1)
  tab.finger_move(pad, width * 0.71, 50.0, finger: 2)
  tab.finger_up(finger: 1)
  tab.finger_up(finger: 2)
  expect heading(tab)[0] == "Mon 1 Jun 2026, 08:00 to 12:00"
}
