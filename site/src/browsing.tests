// Ways to get a page test started.
import test_tabs { BrowserTab, css, open_tab, role, wait }
import ./fixture { csv_of, morning }

// Opens the page as if this picture's log had been left open, which skips the sample year.
pub fn open_with(picture: Str) -> BrowserTab { open_text(csv_of(picture)) }

pub fn open_text(text: Str) -> BrowserTab {
  tab = open_tab("/")
  tab.store_file("log", text.bytes)
  settle()
  tab
}

pub fn drop_file(tab: BrowserTab, name: Str, text: Str) {
  tab.add_file(name, "text/csv", text.bytes)
  tab.drop_files(css("main"), [name])
  settle()
}

// Opens the morning at the tab that has the plant's settings.
pub fn open_plant() -> BrowserTab {
  tab = open_with(morning)
  tab.click(role(:tab, "Plant"))
  tab
}

pub fn avoidable(tab: BrowserTab) -> List<Text> { tab.texts(css("#verdict mark")) }

// This is long enough for a file to open, or for the timeline to glide to a stop.
pub fn settle() { wait(600ms) }
