import test_tabs { css, open_tab, role }
import ./browsing {
  avoidable, drop_file, look_at, open_rated, open_text, open_with, settle, totals,
}
import ./files/log_file { read_log }
import ./fixture { csv_of, morning, plain_day }
import ./views/guide { example_file }

with test_tabs

test "the page opens on the sample year, and says that it's working until then" {
  set_time_limit(120s)
  tab = open_tab("/")
  expect tab.is_visible("Working through the readings…")
  settle()
  expect not tab.is_visible("Working through the readings…")
  expect tab.texts(css("#source"))
    == ["Sample: a simulated office tower · 1 Jan 2026 to 31 Dec 2026"]
  expect tab.texts(css("#totals dd"))[1] == "57 h of gaps left out"
}

test "a file's totals are those worked out by hand, and it's still open after a reload" {
  tab = open_with("....")
  drop_file(tab, "morning.csv", csv_of(morning))
  tab.reload()
  settle()

  expect tab.texts(css("#source")) == ["morning.csv · Mon 1 Jun 2026, 06:00 to 14:00"]
  expect tab.texts(css("#verdict mark")) == ["150 kWh less"]
  expect tab.texts(css("#totals dd")) == [
    "4,242 kWh",
    "30 min of gaps left out",
    "985 kWh",
    "15.2% avoidable",
    "4",
    "2 ran under 30 min",
  ]
}

test "a plant with nothing to save is told so" {
  tab = open_with(".2222222")
  expect tab.is_visible("No combination that this log can vouch for would have used less")
}

test "a file that can't be used is explained, and the open log stays" {
  tab = open_with(morning)
  drop_file(tab, "bills.csv", "t,A flow,A entering,A power")
  expect tab.is_visible(
    "bills.csv wasn't opened. It has no column for the leaving temperature of A."
  )
  expect tab.texts(css("#verdict mark")) == ["150 kWh less"]

  tab.click("See the format")
  tab.click("Done")
  tab.click("Dismiss")
  expect tab.count(role(:alert)) == 0

  tab.reload()
  settle()
  expect tab.texts(css("#verdict mark")) == ["150 kWh less"]
}

test "what was left out of a file is listed" {
  tab = open_with("....")
  drop_file(tab, "torn.csv", "{csv_of(morning)}\n2026-06-01 14:00,22,1")
  expect tab.texts(css(".notes li"))
    == ["Skipped 1 row with an unreadable time or too few cells, first at line 32."]
}

test "a file that needs all six notes has each of them once, in order" {
  tab = open_text("""
    Time,CH-1 flow,CH-1 entering,CH-1 leaving,CH-1 power,Humidity
    2026-06-01 06:00+02:00,0,15,15,0,50
    2026-06-01 06:15+02:00,30,12,7,120,50
    2026-06-01 06:30+02:00,30,12,7,120,50
    2026-06-01 06:45+02:00,30,12
    2026-06-01 07:00+02:00,30,12,7,120,50,5
    2026-06-01 07:15+02:00,30,12,7,120,50
    2026-06-01 07:15+02:00,0,15,15,0,50
    2026-06-01 06:30+01:00,30,12,7,120,50
    2026-06-01 06:45+01:00,0,15,15,0,50
    """)

  expect totals(tab) == ["471 kWh", "45 min of gaps left out", "90 kWh", "1"]
  expect tab.texts(css(".notes li")) == [
    "Skipped 1 row with an unreadable time or too few cells, first at line 5.",
    "Skipped 1 row with too many cells, first at line 6.",
    "Left a gap at 1 time with rows that disagree.",
    "This log's offsets differ, so all times are at UTC+02:00, the clock of its first row.",
    "With no condenser temperature, efficiency is compared across all weathers.",
    "Ignored these columns: Humidity.",
  ]
}

test "a remark or a comma after a row doesn't lose it" {
  var lines = csv_of(plain_day).lines().map(line => Text(line))
  lines[2].add(",checked")
  for edit line in lines[13..] { line.add(",") }
  tab = open_rated(lines.join("\n"))
  expect totals(tab) == ["2,828 kWh", "with no gaps", "640 kWh", "2"]
  expect avoidable(tab) == ["100 kWh less"] and tab.count(css(".notes li")) == 0
}

test "a row with a number too many is skipped, with a note" {
  var lines = csv_of(plain_day).lines().map(line => Text(line))
  lines[4].add(",5")
  tab = open_rated(lines.join("\n"))
  expect totals(tab) == ["2,671 kWh", "15 min of gaps left out", "610 kWh", "2"]
  expect tab.texts(css(".notes li")) == ["Skipped 1 row with too many cells, first at line 5."]
}

test "a stuck flow meter is a gap with a warning, and its chiller goes on running" {
  tab = open_rated(csv_of(".aaassaaa22222222aa."))
  expect totals(tab) == ["2,514 kWh", "30 min of gaps left out", "580 kWh", "2"]
  [warning] = tab.texts(css(".warning")) else panic("there's one warning")
  expect warning.starts_with("For 30 min, the water of CH-1 showed more cooling than")

  // It's judged by the rating that's in use.
  tab.type("CH-1, kW", "21000")
  tab.click("Apply")
  settle()
  expect totals(tab)[0] == "13.0 MWh" and tab.count(css(".warning")) == 0
}

test "a faulty reading that's within the chiller's rating is still added up" {
  tab = open_rated(csv_of(".aaahhaaa22222222aa."))
  expect totals(tab) == ["2,828 kWh", "with no gaps", "590 kWh", "2"]
  expect tab.count(css(".warning")) == 0
}

// CH-1 reads these temperatures for two hours, and then CH-2 carries 628.5 kW for two.
fn with_water_at(temperatures: Str) -> Text {
  csv_of(".zzzzzzzzbbbbbbbb.").replace("12.5,12,0,", "12.5,{temperatures},")
}

test "a thermometer at freezing or below is blank, and earns its chiller no credit" {
  in_fahrenheit = with_water_at("53.6,32")
    .replace(",12,7,", ",53.6,44.6,")
    .replace(",15,15,", ",59,59,")
    .replace("ing,", "ing (°F),")
  tab = open_rated(
    each(with_water_at("12,0"), with_water_at("12,-2"), with_water_at("0,7"), in_fahrenheit)
  )

  expect avoidable(tab).is_empty()
  expect totals(tab) == ["1,257 kWh", "2 h of gaps left out", "320 kWh", "2"]
}

test "water just above freezing is believed" {
  expect totals(open_rated(with_water_at("12,0.5")))
    == ["2,462 kWh", "with no gaps", "440 kWh", "2"]
}

test "two temperatures of zero are a dropout, which hides the start" {
  expect totals(open_rated(with_water_at("0,0")))
    == ["1,257 kWh", "2 h of gaps left out", "320 kWh", "1"]
}

test "of two files dropped in a hurry, the second is the one that stays" {
  tab = open_with("....")
  tab.add_file("first.csv", "text/csv", csv_of("aaaa").bytes)
  tab.drop_files(css("main"), ["first.csv"])
  drop_file(tab, "second.csv", csv_of(morning))
  expect tab.texts(css("#verdict mark")) == ["150 kWh less"]
}

test "a full browser still shows the file, and doesn't bring back the one before" {
  tab = open_with("....")
  tab.set_storage_full(true)
  drop_file(tab, "morning.csv", csv_of(morning))
  expect tab.is_visible("This browser couldn't keep morning.csv, so open it again after a reload.")
  expect tab.texts(css("#verdict mark")) == ["150 kWh less"]
  expect tab.stored_file("log") is none
}

test "closing a log forgets it and brings back the sample" {
  set_time_limit(120s)
  tab = open_with(morning)
  tab.click("Close this log")
  settle()
  expect tab.has_text(css("#source"), "Sample") and tab.stored_file("log") is none
}

const readme: Str = embed "../../README.md"

test "README.md's example gives the figures that are written under it" {
  (_, some(from_example)) = readme.cut_text("```csv\n") else panic("it has an example")
  tab = open_text(from_example.cut_text("```").0)
  expect totals(tab) == ["5,657 kWh", "with no gaps", "1,230 kWh", "2"]
  expect avoidable(tab) == ["150 kWh less"] and tab.count(css(".notes li")) == 0
  expect tab.texts(css("#habits tbody td"))
    == ["One too many", "CH-1 + CH-2", "CH-1", "629 kW", "3 h", "150 kWh", "1 Jun 2026"]
}

test "the guide's example is a file that the page reads" {
  expect read_log(example_file).notes.is_empty()
}

test "no tab is wider than a phone" {
  tab = open_with(morning)
  tab.resize(360, 740)
  for view_name in ["Timeline", "Chillers", "Thresholds", "Starts", "Staging", "Plant"] {
    look_at(tab, view_name)
    expect not tab.overflows_horizontally(css("html"))
  }
}

test "clicking about at random breaks nothing" {
  set_time_limit(180s)
  tab = open_with(morning)
  tab.run_random_steps(60)
  expect tab.is_visible("One Chiller Too Many")
}

test "the button opens a file too" {
  tab = open_with("....")
  tab.add_file("morning.csv", "text/csv", csv_of(morning).bytes)
  tab.type(css("input[type=file]"), "morning.csv")
  settle()
  expect tab.texts(css("#verdict mark")) == ["150 kWh less"]
}
