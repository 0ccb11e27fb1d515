// The log that's open, and how it got there.
import browser
import ./files/log_file { read_log }
import ./rules/history { guess_capacity }
import ./rules/log { Log }
import ./rules/settings { Settings }
import ./rules/study { Study }
import ./sample/year { sample_csv, sample_log, sample_settings }
import ./viewer

const file_key = "log"

pub type Source = sample | file(name: Text)

// Each study has a new number, so that views with vars of their own can start over.
pub data Opened { number: Int, source: Source, notes: List<Text>, study: Frozen<Study> }

pub type Request = restore | sample | file(File)

pub var opened: Opened? = none
pub var problem: Text? = none

task start { open(:restore) }

pub action open(request: Request) {
  queue if running

  // The sums hold up the page for a second or so, and this lets it say so first.
  @problem = none
  await sleep(50ms)
  match request {
    :restore => {
      if await Storage.get_file(file_key) is :found(file) and await open_file(file) { return }
      open_sample()
    }
    :sample => {
      open_sample()
      _ = await Storage.set_file(file_key, none)
    }
    :file(file) => if await open_file(file) { await remember(file) }
  }
}

pub fn dismiss_problem() { @problem = none }

pub fn download_sample() { Files.download(File([sample_csv()], "sample-tower.csv")) }

fn open_sample() { show(:sample, sample_log(), sample_settings(), []) }

// A file that can't be read leaves the open log as it was.
fn open_file(file: File) -> Bool {
  name = Files.name(file)
  bytes = await Files.read_bytes(file) else {
    @problem = "{name} couldn't be read."
    return false
  }

  loaded = read_log(bytes.utf8_lossy()) catch refusal {
    @problem = "{name} wasn't opened. {refusal.message}"
    return false
  }

  capacities = loaded.log.chillers.map(chiller => guess_capacity(chiller.readings))
  show(:file(name), loaded.log, Settings { capacities }, loaded.notes)
  true
}

fn remember(file: File) {
  if await Storage.set_file(file_key, file) { return }
  _ = await Storage.set_file(file_key, none)
  @problem = "This browser couldn't keep {Files.name(file)}, so open it again after a reload."
}

fn show(source: Source, log: Log, settings: Settings, notes: List<Text>) {
  study = Frozen.of(Study.of(log, settings))
  viewer.reset(study.value)
  @opened = Opened { number: (@opened?.number else 0) + 1, source, notes, study }
}
