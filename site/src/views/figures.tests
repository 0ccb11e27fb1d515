import test_tabs { BrowserTab, css, open_tab }
import ../browsing { avoidable, drop_file, look_at, open_plant, settle }
import ../fixture { csv_of, minute_at, morning }

with test_tabs

fn apply(tab: BrowserTab, entries: [(Str, Str)]) {
  for (label, text) in entries { tab.type(label, text) }
  tab.click("Apply")
  settle()
}

test "a rating that's below the load rules the chiller out, and is remembered" {
  tab = open_plant()
  expect tab.is_visible(css("#guessed"))
  apply(tab, [("CH-1, kW", "600")])
  expect avoidable(tab) == [] and tab.is_visible("These are in use.")

  tab.reload()
  settle()
  expect avoidable(tab) == [] and not tab.is_visible(css("#guessed"))

  drop_file(tab, "another-plant.csv", csv_of(morning))
  expect avoidable(tab) == ["150 kWh less"] and tab.is_visible(css("#guessed"))
}

fn open_second_tab() -> BrowserTab {
  tab = open_tab("/")
  settle()
  look_at(tab, "Plant")
  tab
}

test "a tab that was opened earlier doesn't put the guessed ratings back" {
  first = open_plant()
  second = open_second_tab()
  apply(first, [("CH-1, kW", "650")])
  apply(second, [("Minimum running time, minutes", "45")])
  expect open_second_tab().value("CH-1, kW") == "650"
}

test "what's being typed in one tab outlasts a change in another" {
  first = open_plant()
  second = open_second_tab()
  second.type("CH-2, kW", "900")
  apply(first, [("CH-1, kW", "650")])
  expect (second.value("CH-1, kW"), second.value("CH-2, kW")) == ("650", "900")
}

table Field     | label: Str {
  first_rating  | "CH-1, kW"
  second_rating | "CH-2, kW"
  min_run       | "Minimum running time, minutes"
  min_rest      | "Minimum rest, minutes"
  change_cost   | "Least saving for a change, kWh"
  standby       | "Standby power, kW"
  idle_cooling  | "Cooling while stopped, kW"
}

type Amount = Int where 1 <= it <= 480
type Deed = enter(Field, Amount) | add_outage
data Turn { is_in_second: Bool, deed: Deed }
type Turns = List<Turn> where it.size <= 5

fn figures_in(tab: BrowserTab) -> List<Text> { Field.all.map(field => tab.value(field.label)) }

test "whatever is entered in either of two tabs is kept, and both show it" (turns: Turns) {
  set_time_limit(120s)
  tabs = [open_plant(), open_second_tab()]
  var figures = figures_in(tabs[0]), outages = 0
  for turn in turns {
    tab = tabs[Int(turn.is_in_second)]
    match turn.deed {
      :enter(field, amount) => {
        apply(tab, [(field.label, "{amount}")])
        figures[Int(field)] = "{amount}"
      }
      :add_outage => {
        outages += 1
        tab.type("Out from", "2026-06-01T12:0{outages}")
        tab.type("Back at", "2026-06-01T14:00")
        tab.click("Add outage")
        settle()
      }
    }

    for each in tabs {
      expect figures_in(each) == figures
      expect each.count(css("#outages li")) == outages and avoidable(each) == avoidable(tab)
    }
  }
}

test "true ratings let a replay use both chillers" {
  tab = open_plant()
  apply(tab, [("CH-1, kW", "650"), ("CH-2, kW", "650")])
  look_at(tab, "Thresholds")
  expect tab.texts(css("#replay dd")) == ["6 → 1", "3 → 0", "150 kWh more"]
}

test "a longer minimum run gives up the last hour's saving, and makes more runs short" {
  tab = open_plant()
  apply(tab, [("Minimum running time, minutes", "135")])
  expect avoidable(tab) == ["125 kWh less"]
  expect tab.texts(css("#totals dd")).last() == "3 ran under 135 min"
}

test "a dearer change is only made for the larger saving" {
  tab = open_plant()
  apply(tab, [("Least saving for a change, kWh", "60")])
  expect avoidable(tab) == ["125 kWh less"]
}

test "the standby power decides what counts as running" {
  // Only CH-1 alone draws more than 100 kW, and it does that four separate times.
  tab = open_plant()
  apply(tab, [("Standby power, kW", "100"), ("Cooling while stopped, kW", "400")])
  expect tab.texts(css("#totals dd"))[4] == "4"
  look_at(tab, "Chillers")
  expect tab.texts(css(".chiller-card.chiller-1 dd"))[1] == "0"
}

test "a meter that the water contradicts is pointed out, and can be believed after all" {
  tab = open_plant()
  expect tab.count(css(".disputed")) == 0
  drop_file(tab, "dead.csv", csv_of("aa22aa").replace("12,7,80", "12,7,0"))
  [warning] = tab.texts(css(".disputed")) else panic("only CH-1's meter is in doubt")
  expect warning.starts_with("For 30 min, the meter of CH-1 read standby")
  expect tab.texts(css("#totals dd"))[4] == "1"

  apply(tab, [("Cooling while stopped, kW", "400")])
  expect tab.count(css(".disputed")) == 0 and tab.texts(css("#totals dd"))[4] == "2"
}

test "a rating that isn't applied yet is still there after a look at the chillers" {
  tab = open_plant()
  tab.type("CH-1, kW", "777")
  look_at(tab, "Chillers")
  look_at(tab, "Plant")
  expect tab.value("CH-1, kW") == "777"
}

test "every field under Plant keeps what was typed, whichever view is visited" {
  elsewhere = each("Timeline", "Chillers", "Thresholds", "Starts", "Staging")
  entries = Field.all.map(field => (field.label, "77"))
    + [("Chiller", "1"), ("Out from", "2026-06-01T12:00"), ("Back at", "2026-06-01T13:00")]
  tab = open_plant()
  expect tab.count(css("form :is(input, select)")) == entries.size
  for (label, text) in entries { tab.type(label, text) }

  look_at(tab, elsewhere)
  expect not tab.is_visible("Apply")
  look_at(tab, "Plant")
  expect tab.is_visible("Apply")
  for (label, text) in entries { expect tab.value(label) == text }
}

test "a form that's half filled or out of range changes nothing" {
  tab = open_plant()
  apply(tab, [("CH-1, kW", "600"), ("Minimum running time, minutes", each("", "0", "many"))])
  expect avoidable(tab) == ["150 kWh less"] and tab.is_visible("These aren't applied yet.")
}

test "saved settings that don't fit the log are set aside" {
  tab = open_plant()
  tab.store(:local, "settings", `{"log: CH-1, CH-2":{"capacities":[1000]}}`)
  tab.reload()
  settle()
  expect avoidable(tab) == ["150 kWh less"]
}

test "a rest is 0 at first, and one that's applied is remembered" {
  rest = each("30", "480")
  tab = open_plant()
  expect tab.value("Minimum rest, minutes") == "0"
  expect tab.has_text(css("#rest-hint"), "Only for the Staging view.")
  apply(tab, [("Minimum rest, minutes", rest)])
  expect tab.is_visible("These are in use.")

  tab.reload()
  settle()
  look_at(tab, "Plant")
  expect tab.value("Minimum rest, minutes") == rest
}

test "a rest that isn't a whole number from 0 to 480 is refused, and the one in use stays" {
  tab = open_plant()
  apply(tab, [("Minimum rest, minutes", "30")])
  apply(tab, [("Minimum rest, minutes", each("481", "-1", "7.5", ""))])
  expect tab.is_visible("These aren't applied yet.")
  expect open_second_tab().value("Minimum rest, minutes") == "30"
}

test "settings that were saved before there was a rest load with a rest of 0" {
  outage = "\{\"chiller\":1,\"from\":{minute_at(1)},\"to\":{minute_at(3)}}"
  figures = `"capacities":[650000,750000],"are_capacities_guessed":false,"min_run_minutes":45,`
    + `"change_kilowatt_hours":11,"standby_kilowatts":12,"idle_cooling_kilowatts":130`
  tab = open_plant()
  tab.store(:local, "settings", "\{\"log: CH-1, CH-2\":\{{figures},\"outages\":[{outage}]}}")
  tab.reload()
  settle()
  look_at(tab, "Plant")
  expect figures_in(tab) == ["650", "750", "45", "0", "11", "12", "130"]
  expect tab.count(css("#outages li")) == 1 and tab.is_visible("These are in use.")
}
