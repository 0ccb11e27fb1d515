// Ways to get a page test started.
import test_tabs { BrowserTab, css, open_tab, role, wait }
import ./fixture { csv_of, morning }

// Opens the page as if this picture's log had been left open, which skips the sample year.
pub fn open_with(picture: Str) -> BrowserTab { open_text(csv_of(picture)) }

pub fn open_text(text: Str) -> BrowserTab {
  tab = open_tab("/")
  tab.store_file("log", text.bytes)
  settle()
  tab
}

pub fn drop_file(tab: BrowserTab, name: Str, text: Str) {
  tab.add_file(name, "text/csv", text.bytes)
  tab.drop_files(css("main"), [name])
  settle()
}

pub fn look_at(tab: BrowserTab, view_name: Str) {
  tab.click(role(:tab, view_name))
  settle()
}

// Opens the morning at the tab that has the plant's settings.
pub fn open_plant() -> BrowserTab {
  tab = open_with(morning)
  look_at(tab, "Plant")
  tab
}

// Opens this log under Plant, and enters 700 kW for every rating.
pub fn open_rated(text: Str) -> BrowserTab {
  tab = open_text(text)
  look_at(tab, "Plant")
  for number in 1..=tab.count(css(".ratings input")) { tab.type("CH-{number}, kW", "700") }
  tab.click("Apply")
  settle()
  tab
}

pub fn add_outage(tab: BrowserTab, chiller: Str, from: Str, to: Str) {
  tab.type("Chiller", chiller)
  tab.type("Out from", from)
  tab.type("Back at", to)
  tab.click("Add outage")
}

// Opens this picture's log under Staging, with the usual table in use.
pub fn open_staging(picture: Str) -> BrowserTab {
  tab = open_rated(csv_of(picture))
  look_at(tab, "Staging")
  enter_stage(tab, 1, "CH-1")
  enter_stage(tab, 2, "CH-1 CH-2", "650", "550")
  tab.click("Replay this table")
  tab
}

// Applies it under Plant, and goes to Staging.
pub fn set_rest(tab: BrowserTab, minutes: Str) {
  look_at(tab, "Plant")
  tab.type("Minimum rest, minutes", minutes)
  tab.click("Apply")
  settle()
  look_at(tab, "Staging")
}

// Fills in a stage, and adds it first if the form doesn't have it.
pub fn enter_stage(tab: BrowserTab, stage: Int, chillers: Str, up: Str = "", down: Str = "") {
  if tab.count(css(".ticks")) < stage { tab.click("Add a stage") }
  for name in chiller_names(tab) {
    label = "{name} in stage {stage}"
    if tab.is_checked(label) != chillers.contains(name) { tab.click(label) }
  }

  if stage == 1 { return }
  tab.type("Stage {stage} up, kW", up)
  tab.type("Stage {stage} down, kW", down)
}

// Each stage's chillers, up and down, with spaces between them.
pub fn stages_in_form(tab: BrowserTab) -> List<Text> {
  List.filled_by(tab.count(css(".ticks")), index => {
    stage = index + 1
    var parts = chiller_names(tab).filter(name => tab.is_checked("{name} in stage {stage}"))
    if stage > 1 {
      parts += ["up", "down"].map(way => tab.value("Stage {stage} {way}, kW"))
    }

    parts.join(" ")
  })
}

// The replay's net energy, unpriced time and starts.
pub fn outcome(tab: BrowserTab) -> List<Text> { tab.texts(css("#outcome dd")) }

fn chiller_names(tab: BrowserTab) -> List<Text> { tab.texts(css("tr:first-child .ticks label")) }

// The cooling, the gaps, the electricity and the starts.
pub fn totals(tab: BrowserTab) -> List<Text> {
  figures = tab.texts(css("#totals dd"))
  [0, 1, 2, 4].map(at => figures[at])
}

pub fn avoidable(tab: BrowserTab) -> List<Text> { tab.texts(css("#verdict mark")) }

// This is long enough for a file to open, or for the timeline to glide to a stop.
pub fn settle() { wait(600ms) }
