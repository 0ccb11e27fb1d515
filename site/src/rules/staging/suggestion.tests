import ../../fixture { lead_only, plain_day, staging_of, study_of, usual_staging }
import ../../sample/year { sample_log, sample_settings }
import ../reading { Reading }
import ./replay_model { Rungs, Troubled, staging_from, troubled_study }
import ../settings { Settings }

fn saved_by(study: Study, staging: Staging?) -> Int {
  if staging is some(found) { StagingReplay.of(study, found).saved() } else { 0 }
}

fn is_acceptable(study: Study, staging: Staging) -> Bool {
  replay = StagingReplay.of(study, staging)
  running = study.history.snapshots.filter_map(each => each).count(each => each.running.size() > 0)
  replay.starts.sum() <= study.duties.sum(duty => duty.runs.size)
    and 4 * replay.unpriced() <= running
}

test "the sample's suggestion saves over 104 MWh, within the limits, with a rest of 30 minutes too" {
  set_time_limit(180s)
  study = Study.of(sample_log(), Settings { ..sample_settings(), min_rest_minutes: each(0, 30) })
  staging = suggest(study, none) else panic("there's one")
  expect study.log.kilowatt_hours(saved_by(study, staging)) > 104_000.0
  expect is_acceptable(study, staging) and StagingReplay.of(study, staging).starts.sum() <= 1406
}

test "there's none where nothing can be saved" {
  picture = each(".aaaaaaaa.", "....", ".ff?f", ".22222222.")
  expect suggest(study_of(picture), each(none, some(usual_staging()))) is none
}

test "there's none for a plant of one chiller, even one that runs and cools nothing" {
  study = study_of(".aaaaaaaal.")
  var log = study.log, settings = study.settings
  log.chillers.truncate(1)
  settings.capacities.truncate(1)
  if each(false, true) {
    log.chillers[0].readings.fill(Reading { power: 120_000, cooling: 0 })
  }

  expect suggest(Study.of(log, settings), none) is none
}

test "one stage is suggested where one will do" {
  expect suggest(study_of(plain_day), none) == lead_only()
}

test "exactly a quarter of the running time may be unpriced, and no more" {
  // CH-2 alone is better at 628.5 kW, but the faulty readings are unpriced with it.
  second_only = staging_of(2, [([1], 0, 0)])
  expect suggest(study_of(".BBBBBBahhhaaaaa."), none) == second_only
  expect suggest(study_of(".BBBBBBhhhhaaaaaa."), none) == second_only
  expect suggest(study_of(".BBBBBBhhhhaaaaa."), none) is none
}

test "a table isn't suggested if a rest takes it past the log's starts" {
  // With a rest, CH-1 alone saves 70 kWh, but makes 3 starts to the log's 2.
  picture = ".bbbbbbbb.aaaaaaaa."
  expect suggest(study_of(picture), lead_only()) == lead_only()
  expect suggest(study_of(picture, rest: 30), lead_only()) is none
}

type Mark = a | b | both | light | heavy | stopped | missing
type Length = Int where 1 <= it <= 7
type Spells = List<(Mark, Length)> where it.size <= 8

// Every table of one or two stages whose setpoints fall differently among the pictures' loads.
fn small_tables() -> List<Staging> {
  lineups: List<List<Int>> = [[0], [1], [0, 1]]
  var all = lineups.map(first => staging_of(2, [(first, 0, 0)]))
  for first in lineups {
    for second in lineups {
      for (up, down) in [(500, 500), (500, 200), (800, 800), (800, 500), (800, 200)] {
        all.push(staging_of(2, [(first, 0, 0), (second, up, down)]))
      }
    }
  }

  all
}

fn most_saved(study: Study, stage_count: Int) -> Int {
  tables = small_tables().filter(staging => staging.stages.size <= stage_count)
  tables.filter(each => is_acceptable(study, each)).map(each => saved_by(study, each)).max() else 0
}

test "a stage is added above or below, where a sketch can't see the minimum run or the gap" {
  study = study_of(".aaaaaa222222{each("Ha", "lH2", "Hl?2H")}.")
  expect saved_by(study, suggest(study, none)) >= most_saved(study, 2) > 0
}

// It needn't find the very best: after "HalB" it saves 27 parts where two stages could save 28.
test "on a small log it matches any one stage, and saves something if two stages can" (
  spells: Spells,
) {
  set_time_limit(120s)
  marks =
    spells.map(((mark, length)) => ["a", "B", "2", "l", "H", ".", "?"][Int(mark)].repeat(length))
  study = study_of(".aaaaaa222222{marks.join("")}.")
  saved = saved_by(study, suggest(study, none))
  expect saved >= most_saved(study, 1) and (saved > 0 or most_saved(study, 2) <= 0)
}

test "a suggestion keeps the limits, and is no worse than an acceptable table of one's own" (
  troubled: Troubled,
  rungs: Rungs,
) {
  set_time_limit(120s)
  (study, own) = (troubled_study(troubled), staging_from(rungs))
  found = suggest(study, own)
  if found is some(staging) {
    expect is_acceptable(study, staging) and saved_by(study, staging) > 0
  }

  if is_acceptable(study, own) { expect saved_by(study, found) >= saved_by(study, own) }
}
