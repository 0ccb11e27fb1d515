import test_tabs { BrowserTab, css, open_tab }
import ../browsing {
  drop_file, enter_stage, look_at, open_rated, open_staging, outcome, settle, stages_in_form,
}
import ../fixture { csv_of, plain_day }

with test_tabs

const usual: List<Text> = ["CH-1", "CH-1 CH-2 650 550"]

const not_replayed = "These changes aren't replayed yet, so the last good table is still in use."

fn status(tab: BrowserTab) -> Text { tab.texts(css("#stage-status"))[0] }

fn reload(tab: BrowserTab) {
  tab.reload()
  settle()
  look_at(tab, "Staging")
}

test "a bad table is refused with its reason and stage, and the last good one stays" {
  (stage, chillers, up, down, reason) = each(
    (2, "CH-1 CH-2", "650", "700", "Stage 2 has a down load that's above its up load."),
    (2, "", "650", "550", "Stage 2 has no chiller."),
    (3, "CH-2", "650", "600", "Stage 3 needs a higher up load than stage 2 has."),
    (3, "CH-2", "900", "550", "Stage 3 needs a higher down load than stage 2 has."),
    (2, "CH-2", "650.5", "550", "Stage 2 needs its up load in whole kW, from 1 to 100,000."),
    (2, "CH-2", "650", "", "Stage 2 needs its down load in whole kW, from 1 to 100,000."),
  )

  tab = open_staging(plain_day)
  expect status(tab) == "This table is in use."
  enter_stage(tab, stage, chillers, up: up, down: down)
  tab.click("Replay this table")
  expect status(tab) == "{reason} {not_replayed}"

  reload(tab)
  expect stages_in_form(tab) == usual and status(tab) == "This table is in use."
}

test "a log with another name has no table, and none of what was being typed" {
  tab = open_staging(plain_day)
  tab.type("Stage 2 up, kW", "700")
  drop_file(tab, "another-plant.csv", csv_of(plain_day))
  expect stages_in_form(tab) == [""] and status(tab) == "No table is in use yet."

  drop_file(tab, "log", csv_of(plain_day))
  expect stages_in_form(tab) == usual
}

test "stages are added up to eight, and removed down to one" {
  tab = open_staging(plain_day)
  enter_stage(tab, 3, "CH-2", "900", "800")
  tab.click("Remove stage 2")
  expect stages_in_form(tab) == ["CH-1", "CH-2 900 800"]

  tab.click("Remove stage 1")
  tab.click("Replay this table")
  expect stages_in_form(tab) == ["CH-2"] and status(tab) == "This table is in use."
  expect tab.is_disabled("Remove stage 1")

  for _ in 1..8 { tab.click("Add a stage") }
  expect stages_in_form(tab).size == 8 and tab.is_disabled("Add a stage")
}

test "what's being typed outlasts a look at another view, and a change of settings" {
  tab = open_staging(plain_day)
  tab.type("Stage 2 up, kW", "70")
  look_at(tab, "Plant")
  tab.type("CH-1, kW", "800")
  tab.click("Apply")
  settle()
  look_at(tab, "Staging")
  expect stages_in_form(tab) == ["CH-1", "CH-1 CH-2 70 550"]
}

test "another tab's table is followed, unless something is being typed" {
  first = open_staging(plain_day)
  (idle, typing) = (open_tab("/"), open_tab("/"))
  settle()
  for tab in [idle, typing] { look_at(tab, "Staging") }
  typing.type("Stage 2 down, kW", "500")

  first.type("Stage 2 up, kW", "700")
  first.click("Replay this table")
  settle()
  expect stages_in_form(idle) == ["CH-1", "CH-1 CH-2 700 550"]
  expect stages_in_form(typing) == ["CH-1", "CH-1 CH-2 650 500"]
}

test "a table that an earlier version of the page saved still opens" {
  stages = `[{"chillers":1,"up":0,"down":0},{"chillers":3,"up":600,"down":500}]`
  tab = open_rated(csv_of(plain_day))
  tab.store(:local, "staging", "\{\"log: CH-1, CH-2\":{stages}}")
  reload(tab)
  expect stages_in_form(tab) == ["CH-1", "CH-1 CH-2 600 500"]
  expect outcome(tab) == ["125 kWh more", "0 min", "2 to the log's 2"]
}

test "a saved table that's bad, or doesn't fit the log, is set aside" {
  tab = open_staging(plain_day)
  (stages, shown) =
    each((`[{"chillers":2}]`, "CH-2"), (`[{"chillers":4}]`, ""), ("[]", ""), ("7", ""))
  tab.store(:local, "staging", "\{\"log: CH-1, CH-2\":{stages}}")
  reload(tab)
  expect stages_in_form(tab) == [shown]
}

test "a full browser still uses the table" {
  tab = open_staging(plain_day)
  tab.set_storage_full(true)
  enter_stage(tab, 3, "CH-2", "900", "800")
  tab.click("Replay this table")
  settle()
  expect stages_in_form(tab) == usual + ["CH-2 900 800"] and status(tab) == "This table is in use."
}

fn ask_for_one(tab: BrowserTab) {
  tab.click("Suggest a table")
  expect status(tab) == "Trying tables, which takes a few seconds…"
  settle()
}

test "a suggestion is used, and undoing it brings back both the table and what was being typed" {
  tab = open_staging(plain_day)
  enter_stage(tab, 2, "CH-1 CH-2", up: "600", down: "500")
  tab.click("Replay this table")
  tab.type("Stage 2 up, kW", "61")
  ask_for_one(tab)
  expect stages_in_form(tab) == ["CH-1"] and status(tab) == "The suggested table is in use."
  expect outcome(tab) == ["100 kWh less", "0 min", "1 to the log's 2"]

  // Neither a second press nor a look at another view loses the way back.
  ask_for_one(tab)
  for name in ["Chillers", "Staging"] { look_at(tab, name) }
  tab.click("Undo the suggestion")
  expect stages_in_form(tab) == ["CH-1", "CH-1 CH-2 61 500"] and outcome(tab)[0] == "125 kWh more"
  expect not tab.is_visible("Undo the suggestion") and tab.is_focused("Suggest a table")

  reload(tab)
  expect stages_in_form(tab) == ["CH-1", "CH-1 CH-2 600 500"]
}

test "a suggestion is remembered, unless it's undone to no table at all" {
  is_undone = each(false, true)
  tab = open_rated(csv_of(plain_day))
  look_at(tab, "Staging")
  ask_for_one(tab)
  if is_undone { tab.click("Undo the suggestion") }
  reload(tab)
  expect stages_in_form(tab) == [if is_undone { "" } else { "CH-1" }]
}

test "undo never takes back another tab's table" {
  (tab, other) = (open_staging(plain_day), open_tab("/"))
  ask_for_one(tab)
  expect tab.is_visible("Undo the suggestion")
  look_at(other, "Staging")
  enter_stage(other, 1, "CH-2")
  other.click("Replay this table")
  settle()
  expect stages_in_form(tab) == ["CH-2"] and not tab.is_visible("Undo the suggestion")
}

test "with nothing to save it says so, and leaves the table alone" {
  tab = open_staging(".aaaaaaaa.")
  ask_for_one(tab)
  expect status(tab).starts_with("No table was found that saves anything")
  expect stages_in_form(tab) == usual and not tab.is_visible("Undo the suggestion")
}

test "the sample's suggestion saves at least 90 MWh, with no more starts than the log" {
  set_time_limit(180s)
  tab = open_tab("/")
  settle()
  look_at(tab, "Staging")
  ask_for_one(tab)
  expect outcome(tab) == ["105 MWh less", "695 h 40 min", "1,342 to the log's 1,406"]
}
