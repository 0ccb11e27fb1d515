import test_tabs { css }
import ../browsing { open_with, settle }
import ../fixture { morning }

with test_tabs

test "each hour of the morning is shaded by what it could have saved" {
  // The mean savings from 08:00 are 37.5, 50, 25, 12.5, 0 and 25 kW.
  tab = open_with(morning)
  expect tab.is_visible("avoidable, up to 50 kW")
  shades = [1, 2, 3, 4].map(n => tab.attribute(css("#carpet .avoidable.strength-{n}"), "d"))
  expect shades == ["M0 11h1v1h-1z", "M0 10h1v1h-1zM0 13h1v1h-1z", "M0 8h1v1h-1z", "M0 9h1v1h-1z"]
  expect tab.attribute(css("#carpet .load.strength-3"), "d") == "M0 6h1v1h-1z"
  expect tab.attribute(css("#carpet .load.strength-4"), "d") == "M0 7h1v1h-1zM0 12h1v1h-1z"
  expect tab.attribute(css("#carpet .gap"), "d") == "M0 0h1v6h-1zM0 14h1v10h-1z"
}

test "a click goes to that hour of that day, or to the nearest that the log has" {
  tab = open_with(morning.repeat(12))
  box = tab.bounding_box(css("#carpet"))
  for (across, down, expected) in [
    (0.5, 16.5, ["Wed 3 Jun 2026, 00:00 to 24:00", "Wed 3 Jun 2026, 16:15"]),
    (0.9, 20.5, ["Thu 4 Jun 2026, 06:00 to Fri 06:00", "Fri 5 Jun 2026, 05:45"]),
  ] {
    tab.point_at(css("#carpet"), box.width * across, box.height * down / 24.0)
    tab.pointer_down()
    tab.pointer_up()
    settle()
    expect tab.texts(css("#period, #inspector h2")) == expected.map(text => Text(text))
  }
}

test "the arrow keys go a day at a time, and the frame follows" {
  // The log touches five days.
  tab = open_with(morning.repeat(12))
  for _ in 0..5 { tab.press_in(css("#carpet"), "left") }
  tab.press_in(css("#carpet"), "right")
  settle()
  expect tab.texts(css("#period")) == ["Tue 2 Jun 2026, 00:00 to 24:00"]

  (carpet, frame) = (tab.bounding_box(css("#carpet")), tab.bounding_box(css(".brush")))
  expect frame.x.is_near(carpet.x + carpet.width / 5.0, 1.0)
  expect frame.width.is_near(carpet.width / 5.0, 1.0)
}
