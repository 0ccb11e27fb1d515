import test_tabs { BrowserTab, css, open_tab }
import ../browsing {
  add_outage, avoidable, drop_file, look_at, open_rated, open_with, settle, totals,
}
import ../charts/tracing { heights_at }
import ../files/timestamp
import ../fixture { csv_of, minute_at, morning, plain_day }

with test_tabs

fn open_thresholds(picture: Str) -> BrowserTab {
  tab = open_with(picture)
  look_at(tab, "Thresholds")
  tab
}

test "the morning's threshold is found to hunt, and its switches are drawn at their load" {
  tab = open_thresholds(morning)
  expect tab.texts(css("#thresholds .counts span")) == ["6 switches", "3 rapid"]
  expect tab.is_visible("Hunts")
    and tab.texts(css("#diagnosis")) == [
      "It typically steps up at 629 kW and back down at 629 kW. Of 6 switches, 3 were undone in under 30 minutes.",
    ]

  // The chart goes to 700 kW, and the tallest bar is 3.
  drawn = ["#ups .all", "#ups .undone", "#downs .all", "#downs .undone"].map(selector => {
    heights_at(tab.attribute(css(selector), "d") else "", 628.5 / 700.0, 3.0)
  })

  expect drawn == [[0, 3], [0, 2], [0, 3], [0, 1]]
}

test "moving the setpoints replays the morning" {
  tab = open_thresholds(morning)
  expect tab.is_visible("What if it stepped up above 565 kW, and down below 470 kW?")

  // Those call for both chillers, but by the guessed ratings neither was seen at its share.
  expect tab.texts(css("#replay dd")) == ["6 → 6", "3 → 3", "no change"]

  tab.type("Step up above", "700")
  tab.type("Step down below", "650")
  settle()
  expect tab.is_visible("What if it stepped up above 700 kW, and down below 650 kW?")
  expect tab.texts(css("#replay dd")) == ["6 → 1", "3 → 0", "150 kWh less"]
}

// The replay of this log, stepping up above 600 kW and down below 500.
fn replay_in(tab: BrowserTab) -> List<Text> {
  look_at(tab, "Thresholds")
  tab.type("Step down below", "500")
  tab.type("Step up above", "600")
  settle()
  tab.texts(css("#replay dd"))
}

fn with_peaks(peak: Str) -> Text { csv_of(".ll222222kkkkkkllll{peak.repeat(10)}.") }

test "a replay steps up for each brief peak" {
  expect replay_in(open_rated(with_peaks("alll"))) == ["2 → 22", "0 → 0", "135 kWh more"]
}

test "a replay leaves out the peaks that an outage touches" {
  tab = open_rated(with_peaks("alll"))
  add_outage(tab, "CH-2", "2026-06-01T10:30", "2026-06-01T13:30")
  settle()
  expect replay_in(tab) == ["2 → 16", "0 → 0", "79 kWh more"]
}

test "a replay leaves out a peak that comes while a step down is still held" {
  expect replay_in(open_rated(with_peaks("all"))) == ["2 → 12", "0 → 0", "41 kWh more"]
}

test "a replay steps down for each brief dip" {
  tab = open_rated(csv_of(".llllllaaaaaa{"222k".repeat(6)}2222llll."))
  expect replay_in(tab) == ["2 → 14", "0 → 0", "38 kWh less"]
}

test "its worst day is shown from its first rapid switch" {
  tab = open_thresholds(morning)
  tab.click("See its worst day")
  settle()
  expect tab.texts(css("#inspector h2")) == ["Mon 1 Jun 2026, 10:45"]
}

// The chosen threshold, its setpoints and their replay.
fn trial_in(tab: BrowserTab) -> List<Text> {
  tab.texts(css("#thresholds [aria-pressed=true] .caption, #trial, #replay dd"))
    + [tab.value("Step down below"), tab.value("Step up above")]
}

fn choose_second(tab: BrowserTab) { tab.click(css("#thresholds button:nth-of-type(2)")) }

test "the sample's second threshold keeps its setpoints through a look at its worst day" {
  set_time_limit(120s)
  tab = open_tab("/")
  settle()
  look_at(tab, "Thresholds")
  choose_second(tab)
  tab.type("Step down below", "900")
  tab.type("Step up above", "1200")
  settle()
  before = trial_in(tab)
  expect before[2] == "What if it stepped up above 1,200 kW, and down below 900 kW?"

  tab.click("See its worst day")
  settle()
  look_at(tab, "Thresholds")
  expect trial_in(tab) == before
}

// CH-1 and both have the one rapid switch. Under a minimum run of 45 minutes, CH-2 and both have
// three.
const two_thresholds = "aaaaaaa2aaaabb22bb22bbbb"

test "whatever is chosen and set under Thresholds is kept, whichever view is visited" {
  elsewhere = each("Timeline", "Chillers", "Starts", "Staging", "Plant")
  tab = open_thresholds(two_thresholds)
  if each(false, true) { choose_second(tab) }
  if each(false, true) { tab.type("Step down below", "300") }
  if each(false, true) { tab.type("Step up above", "700") }
  settle()
  before = trial_in(tab)
  look_at(tab, elsewhere)
  look_at(tab, "Thresholds")
  expect trial_in(tab) == before
}

test "setpoints are kept however they were moved" {
  tab = open_thresholds(morning)
  untouched = trial_in(tab)
  if each(false, true) {
    tab.press_in("Step down below", "home")
  } else {
    tab.point_at("Step down below", 200.0, 8.0)
    tab.pointer_down()
    tab.point_at("Step down below", 100.0, 8.0)
    tab.pointer_up()
  }

  settle()
  before = trial_in(tab)
  look_at(tab, "Timeline")
  look_at(tab, "Thresholds")
  expect trial_in(tab) == before and before != untouched
}

test "setpoints are never shown against another threshold or log than their own" {
  tab = open_thresholds(two_thresholds)
  untouched = trial_in(tab)
  tab.type("Step up above", "700")
  choose_second(tab)
  expect tab.value("Step up above") == "565"

  // This puts the second threshold first.
  tab.type("Step up above", "650")
  settle()
  before = trial_in(tab)
  look_at(tab, "Plant")
  tab.type("Minimum running time, minutes", "45")
  tab.click("Apply")
  look_at(tab, "Thresholds")
  expect trial_in(tab)[..3] == before[..3]

  drop_file(tab, "again.csv", csv_of(two_thresholds))
  expect trial_in(tab) == untouched
}

test "setpoints that new ratings leave off the chart give way to the usual ones" {
  tab = open_rated(csv_of(morning))
  for (rating, step_up) in [("2000", "1800"), ("600", "540")] {
    tab.type("CH-1, kW", rating)
    tab.click("Apply")
    settle()
    look_at(tab, "Thresholds")
    expect tab.value("Step up above") == step_up
    tab.type("Step down below", "400")
    look_at(tab, "Plant")
  }
}

test "another log brings its own thresholds and replay, or says that it has none" {
  tab = open_thresholds(morning)
  drop_file(tab, "calm.csv", csv_of("aaaaaa222222aaaaaa"))
  expect tab.is_visible("Steady") and not tab.is_visible("See its worst day")
  expect tab.texts(css("#replay dd")) == ["2 → 2", "0 → 0", "no change"]

  drop_file(tab, "flat.csv", csv_of("aaaa"))
  expect tab.has_text(css("main"), "never stepped both up and down")
}

test "a lead chiller that cycles is named, though there's no threshold" {
  tab = open_rated(csv_of("..a..a..a.?a..aa."))
  look_at(tab, "Thresholds")
  expect totals(tab)[3] == "4"
  expect tab.texts(css("#from-stopped-plant li"))
    == ["CH-1 made 3 short runs from a stopped plant."]
  expect tab.has_text(css("main"), "never stepped both") and tab.count(css("#trial, #replay")) == 0
}

test "nothing is said of cycling where there's none" {
  tab = open_rated(csv_of(plain_day))
  look_at(tab, "Thresholds")
  expect tab.count(css("#from-stopped-plant")) == 0
    and not tab.has_text(css("main"), "stopped plant")
}

// Three chillers in rows five minutes apart. Each word has the numbers of those that run in a row.
fn three_chillers(rows: Str) -> Text {
  var text = "Time"
  for n in 1..=3 {
    text.add(",CH-{n} flow,CH-{n} entering,CH-{n} leaving,CH-{n} power")
  }

  for at, running in rows.split(' ').list() {
    text.add("\n{timestamp.write(minute_at(0) + at * 5)}")
    cells = if running.size == 1 { ",30,12,7,120" } else { ",20,12,7,90" }
    for n in 1..=3 {
      text.add(if running.contains("{n}") { cells } else { ",0,15,15,0" })
    }
  }

  text
}

// Each threshold's counts, and each line about short runs.
fn hunting_in(tab: BrowserTab) -> List<Text> {
  look_at(tab, "Thresholds")
  tab.texts(css("#thresholds .counts span, #from-stopped-plant li, #other-runs li"))
}

test "short runs are shown where the lead rotates" {
  tab = open_rated(three_chillers(". 1 {"12 2 23 3 31 1 ".repeat(6)}."))
  expect hunting_in(tab) == [
    "CH-1 made 7 other short runs, typically at 629 kW.",
    "CH-2 made 6 other short runs, typically at 629 kW.",
    "CH-3 made 6 other short runs, typically at 629 kW.",
  ]

  expect tab.count(css("#trial, #replay")) == 0
}

test "short runs that a threshold's rapid switches begin aren't shown again" {
  tab = open_rated(three_chillers(". 1 {"12 1 ".repeat(18)}."))
  expect hunting_in(tab) == ["36 switches", "35 rapid"]
}

test "short runs are shown where two combinations are rated alike" {
  tab = open_rated(csv_of(".aababababababaa."))
  expect hunting_in(tab) == [
    "CH-1 made 5 other short runs, typically at 629 kW.",
    "CH-2 made 6 other short runs, typically at 629 kW.",
  ]

  look_at(tab, "Plant")
  tab.type("CH-2, kW", "701")
  tab.click("Apply")
  expect hunting_in(tab) == ["12 switches", "11 rapid"]
}

test "the typical load of other short runs leaves out gaps, and there's none if they all are" {
  expect hunting_in(open_rated(csv_of(".ff2aa."))) == ["CH-2 made 1 other short run."]
  expect hunting_in(open_rated(csv_of(".ff2ff2ff.ll2ff.")))
    == ["CH-2 made 3 other short runs, typically at 314 kW."]
}

test "a short run that begins with the plant, and ends without it, is among the others" {
  expect hunting_in(open_rated(csv_of(".Hl...")))
    == ["CH-2 made 1 other short run, typically at 0 kW."]
}

test "the sample has one other short run, beside its headline figures" {
  set_time_limit(120s)
  tab = open_tab("/")
  settle()
  look_at(tab, "Thresholds")
  expect tab.texts(css("#from-stopped-plant li, #other-runs li")) == [
    "CH-4 made 65 short runs from a stopped plant.",
    "CH-1 made 1 other short run, typically at 695 kW.",
  ]

  expect avoidable(tab) == ["98.9 MWh less"] and totals(tab)[3] == "1,406"
}

// The marks are the fixture's. In an x or a y, CH-2 is blank.
table Mark       | letter: Str {
  a              | "a"
  b              | "b"
  both           | "2"
  missing        | "?"
  blank_flow     | "f"
  blank_beside_a | "x"
  blank_alone    | "y"
}

// A mark for one or two readings, which the whole plant may be stopped after.
data Burst { mark: Mark, is_long: Bool, is_stopped_after: Bool }
type Bursts = List<Burst> where it.size <= 20

test "each chiller's short runs from a stopped plant are counted, beside any thresholds" (
  bursts: Bursts,
  has_threshold: Bool,
  is_b_out: Bool,
) {
  set_time_limit(300s)
  drawn = bursts.map(burst => {
    burst.mark.letter.repeat(1 + Int(burst.is_long)) + ".".repeat(Int(burst.is_stopped_after))
  })

  picture =
    "{if has_threshold { morning } else { "" }}..{drawn.join("")}{".".repeat(bursts.size + 1)}"
  tab = open_with(picture)
  if is_b_out {
    look_at(tab, "Plant")
    add_outage(tab, "CH-2", "2026-06-01T00:00", "2026-06-08T00:00")
    settle()
  }

  // One reading is short and two aren't. An isolated CH-2 doesn't keep the plant from being
  // stopped.
  stopped = if is_b_out { ".y" } else { "." }
  expected = [("CH-1", "a2fx"), ("CH-2", "b2")].filter_map(((name, running)) => {
    runs = List.filled_by(picture.size - 2, at => picture[at..at + 3]).count(three => {
      stopped.has(three[0])
        and running.has(three[1])
        and stopped.has(three[2])
        and not (name == "CH-2" and three.has('y'))
    })

    if runs == 0 { return none }
    "{name} made {runs.with_noun("short run")} from a stopped plant."
  })

  look_at(tab, "Thresholds")
  expect tab.texts(css("#from-stopped-plant li")) == expected
}

// What the fixture's marks have running, and their load in kilowatts unless they're gaps.
table Row    | letter: Str | running: Str | load: Int? {
  stopped    | "."         | ""           | 0
  light      | "l"         | "1"          | 314
  a          | "a"         | "1"          | 629
  b          | "b"         | "2"          | 629
  both       | "2"         | "12"         | 629
  heavy      | "H"         | "12"         | 1048
  blank_flow | "f"         | "1"          | none
  missing    | "?"         | ""           | none
}

type Rows = List<Row> where it.size <= 30

test "every short run is begun by a rapid switch, from a stopped plant, or among the others" (
  drawn: Rows,
  are_rated_alike: Bool,
) {
  set_time_limit(300s)
  rows = [Row.stopped] + drawn + List.filled(drawn.size + 2, Row.stopped)
  tab = open_rated(csv_of(rows.map(row => row.letter).join("")))
  if not are_rated_alike {
    tab.type("CH-2, kW", "701")
    tab.click("Apply")
  }

  var from_stopped_plant = List<Text>(), others = List<Text>(), short_runs = 0
  for (name, number) in [("CH-1", "1"), ("CH-2", "2")] {
    var stopped_count = 0, loads = List<Int?>()
    for at in 1..rows.size - 1 {
      (before, during, after) = (rows[at - 1], rows[at], rows[at + 1])
      is_short = during.running.contains(number)
        and [before, after].all(row => row != :missing and not row.running.contains(number))
      if not is_short { continue }
      short_runs += 1

      // A switch that's undone at once has its way back, so it's listed unless the ratings tie.
      is_rapid = before.running == after.running
        and [before, during, after].all(row => row.load is not none)
        and not (are_rated_alike and before.running.size == during.running.size)
      if before == :stopped and after == :stopped {
        stopped_count += 1
      } else if not is_rapid {
        loads.push(before.load)
      }
    }

    if stopped_count > 0 {
      from_stopped_plant.push(
        "{name} made {stopped_count.with_noun("short run")} from a stopped plant."
      )
    }

    if loads.is_empty() { continue }
    known = loads.filter_map(load => load).sorted()
    typical = known.get(known.size / 2).map(load => ", typically at {load.with_commas()} kW")
    others.push("{name} made {loads.size.with_noun("other short run")}{typical else ""}.")
  }

  look_at(tab, "Thresholds")
  expect tab.texts(css("#totals dd"))[5] == "{short_runs} ran under 30 min"
  expect tab.texts(css("#from-stopped-plant li")) == from_stopped_plant
  expect tab.texts(css("#other-runs li")) == others
}
