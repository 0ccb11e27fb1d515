import test_tabs { css }
import ../browsing { drop_file, look_at, open_with }
import ../fixture { csv_of, morning }

with test_tabs

test "each chiller's card has its own hours, starts and efficiency" {
  // CH-1's steady readings are 12 alone and 13 in company, and CH-2's are 10.
  tab = open_with(morning)
  look_at(tab, "Chillers")
  expect tab.texts(css(".chiller-card h2 .note")) == ["rated 630 kW", "rated 320 kW"]
  expect tab.texts(css(".chiller-card.chiller-0 dd")) == ["6 h 45 min", "1", "0", "4.69"]
  expect tab.texts(css(".chiller-card.chiller-1 dd")) == ["3 h 30 min", "3", "2", "3.49"]
}

test "the curves have a dot for each load that was seen, and no line between distant ones" {
  // CH-1 reached 3.93 at 49.9% of its rating and 5.24 at 99.8%, on a chart that goes to 6 and 120%.
  tab = open_with(morning)
  look_at(tab, "Chillers")
  expect tab.texts(css("#curves .level")).last() == "6"
  expect tab.attribute(css(".chiller-0 .cells"), "d") == "M415.67 34.53h0M831.35 12.71h0"
  expect tab.attribute(css(".chiller-0 .line"), "d") == "M415.67 34.53M831.35 12.71"
  expect tab.attribute(css(".chiller-0 .coverage path[opacity='1']"), "d") == "M39 0h1v1h-1z"
  expect tab.has_text(css("#shading"), "3.5 (faint) to 5.2 (bold)")
}

test "each band of weather has its own curves" {
  // The warm rows come after the morning's, and only CH-1 ran in them.
  warm = csv_of("{"?".repeat(32)}aaaaaaaa").replace(",22,", ",28,").lines()[1..].join("\n")
  tab = open_with("....")
  drop_file(tab, "two-bands.csv", "{csv_of(morning)}\n{warm}")
  look_at(tab, "Chillers")
  expect tab.attribute("21–24 °C", "aria-pressed") == "true"
  expect tab.attribute(css(".chiller-1 .cells"), "d") != ""
  tab.click("27–30 °C")
  expect tab.attribute(css(".chiller-1 .cells"), "d") == ""
  expect tab.attribute(css(".chiller-0 .cells"), "d") == "M831.35 12.71h0"
}

test "a log that teaches nothing says so" {
  tab = open_with(".a.a")
  look_at(tab, "Chillers")
  expect tab.has_text(css("main"), "Nothing has been learned yet.")
  expect tab.texts(css(".chiller-card.chiller-0 dd")) == ["30 min", "2", "1", "unknown"]
}
