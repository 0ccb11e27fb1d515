// The log that's open, and how it got there.
import browser
import storage
import widgets/toasts
import ./files/log_file { Loaded, read_log }
import ./files/notes { Note }
import ./rules/history { guess_capacity }
import ./rules/log { Log }
import ./rules/settings { Change, Outage, Settings }
import ./rules/staging/stages { Stage, Staging }
import ./rules/study { Study }
import ./sample/year { sample_csv, sample_log, sample_settings }
import ./viewer

const file_key = "log"

pub type Source = sample | file(name: Text)

// Each log that's opened has a new number, so that views with vars of their own can start over.
pub data Opened { number: Int, source: Source, notes: List<Note>, study: Frozen<Study> }

// A change names the log that it was meant for, since another may open before its turn comes.
pub type Request = restore | sample | file(File) | change(number: Int, Change) | catch_up

pub var opened: Opened? = none
pub var problem: Text? = none

// Settings are kept for each file's name and list of chillers.
live saved = storage.slot("settings", Map<Text, Settings>(), on.outside_change: handle(:catch_up))

// So are staging tables, but apart, since a new table changes nothing in the study.
live saved_stages = storage.slot("staging", Map<Text, List<Stage>>())

pub live staging = if @opened is some(opened) {
  staging_in(@saved_stages.value, opened)
} else {
  none
}

task start { handle(:restore) }

pub action handle(request: Request) {
  queue if running

  // The sums hold up the page for a second or so, and this lets it say so first.
  if request is not :catch_up { @problem = none }
  await sleep(50ms)
  match request {
    :restore => {
      if await Storage.get_file(file_key) is :found(file) and await open_file(file) { return }
      open_sample()
    }
    :sample => {
      open_sample()
      _ = await Storage.set_file(file_key, none)
    }
    :file(file) => if await open_file(file) { await remember(file) }
    :change(number, change) => if @opened?.number == number { apply(change) }
    :catch_up => catch_up()
  }
}

pub fn change_settings(change: Change) {
  if @opened is some(opened) { handle(:change(opened.number, change)) }
}

pub action remove_outage(outage: Outage) {
  overlap if running

  number = @opened?.number else return
  handle(:change(number, :remove(outage)))
  if await toasts.show_with_button("Outage removed", "Undo") {
    handle(:change(number, :add(outage)))
  }
}

pub fn use_staging(next: Staging?) {
  current = @opened else return
  key = key_for(current.source, current.study.log)
  @saved_stages.change(all => {
    if next is some(chosen) { all[key] = chosen.stages } else { _ = all.swap_remove(key) }
  })
}

pub fn dismiss_problem() { @problem = none }

pub fn download_sample() { Files.download(File([sample_csv()], "sample-tower.csv")) }

fn open_sample() {
  show(:sample, Loaded { log: sample_log() }, sample_settings())
}

// A file that can't be read leaves the open log as it was.
fn open_file(file: File) -> Bool {
  name = Files.name(file)
  bytes = await Files.read_bytes(file) else {
    @problem = "{name} couldn't be read."
    return false
  }

  loaded = read_log(bytes.utf8_lossy()) catch refusal {
    @problem = "{name} wasn't opened. {refusal.message}"
    return false
  }

  capacities = loaded.log.chillers.map(chiller => guess_capacity(chiller.readings))
  show(:file(name), loaded, Settings { capacities, are_capacities_guessed: true })
  true
}

fn remember(file: File) {
  if await Storage.set_file(file_key, file) { return }
  _ = await Storage.set_file(file_key, none)
  @problem = "This browser couldn't keep {Files.name(file)}, so open it again after a reload."
}

fn show(source: Source, loaded: Loaded, defaults: Settings) {
  Loaded { log, notes } = loaded
  settings = settings_in(@saved.value, key_for(source, log), defaults)
  study = Frozen.of(Study.of(log, settings))
  viewer.reset(study.value)
  @opened = Opened { number: (@opened?.number else 0) + 1, source, notes, study }
}

// The change is made to the newest saved settings, so that it doesn't undo another tab's.
fn apply(change: Change) {
  before = @opened else return
  (key, current) = (key_for(before.source, before.study.log), before.study.settings)
  settings = @saved.change(all => {
    var changed = settings_in(all, key, current)
    changed.apply(change)
    all[key] = changed
    changed
  })

  study_again(before, settings)
}

// Another tab has saved some settings, which may be for this log.
fn catch_up() {
  before = @opened else return
  key = key_for(before.source, before.study.log)
  study_again(before, settings_in(@saved.value, key, before.study.settings))
}

fn study_again(before: Opened, settings: Settings) {
  if settings == before.study.settings { return }
  @opened = Opened { ..before, study: Frozen.of(Study.of(before.study.log, settings)) }
}

fn settings_in(all: Map<Text, Settings>, key: Str, defaults: Settings) -> Settings {
  if all.get(key) is some(found) and found.fit(defaults.capacities.size) { found } else { defaults }
}

// A saved table may have been written by hand, or by another version of the page.
fn staging_in(all: Map<Text, List<Stage>>, current: Opened) -> Staging? {
  stages = try all.get(key_for(current.source, current.study.log))
  Staging.of(stages, current.study.duties.size) catch _ { none }
}

fn key_for(source: Source, log: Log) -> Text {
  :file(name) = source else return "sample"
  "{name}: {log.chillers.map(chiller => chiller.name).join(", ")}"
}
