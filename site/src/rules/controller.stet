// What a controller would run if it were given a staging table. It's handed one cue at a time, and
// never sees a curve or a later load.
import ./curve { Capacity }
import ./lineup { Lineup, nobody }
import ./reading { Watts }
import ./settings { out_of_service }
import ./staging { Staging }
import ./study { Study }

pub type Call = gap | stopped | load(Watts)

// Outages are planned, so a controller knows of one that's due. Those in `due_out` are out for some
// part of a minimum run that begins with this reading.
pub data Cue { call: Call, out: Lineup, due_out: Lineup }

// The minimum run is in readings.
pub data Controller { ratings: List<Capacity>, min_run: Int }
  where ratings.size <= 8 and min_run >= 1

pub data Step { stage: Int, lineup: Lineup }

const at_rest = Step { stage: 0, lineup: nobody }

pub fn cues_of(study: Study) -> List<Cue> { List.filled_by(study.size(), at => cue_at(study, at)) }

fn cue_at(study: Study, at: Int) -> Cue {
  (outages, begins) = (study.settings.outages, study.log.minute_at(at))
  Cue {
    call: match study.history.snapshots[at] {
      none => :gap
      some(known) => if known.running == nobody { :stopped } else { :load(known.demand.load) }
    },
    out: out_of_service(outages, begins, study.log.minute_at(at + 1)),
    due_out: out_of_service(outages, begins, study.log.minute_at(at + study.min_run())),
  }
}

pub fn Controller.of(study: Study) -> Controller {
  ratings = study.history.fleet.curves.map(curve => curve.capacity)
  Controller { ratings, min_run: study.min_run() }
}

pub fn Controller.follow(self, staging: Staging, cues: [Cue]) -> List<Step> {
  // Each chiller's minimum run ends just before the reading in `free_from`.
  var steps = List<Step>(), last = at_rest, free_from = [0; 8]
  for at, cue in cues {
    var held = nobody
    for chiller in 0..@ratings.size {
      if at < free_from[chiller] { held = held.plus(chiller) }
    }

    step = @step_after(staging, last, held, cue)
    for chiller in 0..@ratings.size {
      if step.lineup.has(chiller) and not last.lineup.has(chiller) {
        free_from[chiller] = at + @min_run
      }
    }

    steps.push(step)
    last = step
  }

  steps
}

// Those that are `held` haven't finished their minimum run.
fn Controller.step_after(self, staging: Staging, last: Step, held: Lineup, cue: Cue) -> Step {
  match cue.call {
    :gap => Step { stage: last.stage, lineup: last.lineup.without(cue.out) }
    :stopped => Step { stage: 0, lineup: held }
    :load(load) => {
      stage = staging.stage_after(last.stage, load)
      barred = cue.out.along_with(cue.due_out.without(last.lineup))
      Step { stage, lineup: @lineup_for(staging.chillers_at(stage), barred, held, load) }
    }
  }
}

// Any chiller that isn't `barred` is available.
pub fn Controller.lineup_for(
  self,
  wanted: Lineup,
  barred: Lineup,
  held: Lineup,
  load: Int,
) -> Lineup {
  var lineup = wanted.without(barred)
  for chiller in 0..@ratings.size {
    if lineup.size() >= wanted.size() { break }
    if not barred.has(chiller) { lineup = lineup.plus(chiller) }
  }

  lineup = lineup.along_with(held)
  for chiller in 0..@ratings.size {
    if @rating_of(lineup) >= load { break }
    if not barred.has(chiller) { lineup = lineup.plus(chiller) }
  }

  lineup
}

pub fn Controller.rating_of(self, lineup: Lineup) -> Int {
  var total = 0
  for chiller, rating in @ratings {
    if lineup.has(chiller) { total += rating }
  }

  total
}
