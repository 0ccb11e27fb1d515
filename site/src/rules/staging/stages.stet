// A staging table, as it's set in a plant's controls.
import json { Json }
import ../lineup { Lineup, nobody }

pub const most_stages = 8
pub const highest_kilowatts = 100_000

// A stage is entered above `up` kilowatts, and left for the one before it below `down`. The first
// has neither, and leaves both at 0.
pub data Stage { chillers: Lineup, up: Int = 0, down: Int = 0 }
Stage is Json

pub type Direction = up | down

pub type Flaw =
  | missing
  | one_too_many
  | no_chiller
  | unknown_chiller
  | out_of_range(Direction)
  | down_above_up
  | not_higher(Direction)

// Stages are numbered from 1, since 0 is the stopped plant.
pub data TableRefusal { stage: Int, flaw: Flaw }

// Only Staging.of makes one, so a bad table is never replayed.
pub type Staging { pub readonly stages: List<Stage>, pub readonly chiller_count: Int }
  claim 1 <= @stages.size <= 8
  claim every index in 0..@stages.size { is_sound(@stages, index, @chiller_count) }

pub spec fn is_sound(stages: [Stage], index: Int, chiller_count: Int) -> Bool {
  require 0 <= index < stages.size

  stage = stages[index]
  stage.chillers != nobody
    and (every chiller in 0..8 { chiller < chiller_count or not stage.chillers.has(chiller) })
    and if index == 0 {
      stage.up == 0 and stage.down == 0
    } else {
      1 <= stage.down <= stage.up <= 100_000
        and stage.up > stages[index - 1].up
        and stage.down > stages[index - 1].down
    }
}

// It fails with the first stage that has something wrong.
pub fn Staging.of(stages: [Stage], chiller_count: Int) -> Staging {
  claim succeeds
    == (1 <= stages.size <= 8
      and every index in 0..stages.size { is_sound(stages, index, chiller_count) })
  claim if succeeds {
    result.stages == stages and result.chiller_count == chiller_count
  }

  if stages.is_empty() { fail TableRefusal { stage: 1, flaw: :missing } }
  for index in 0..stages.size {
    if flaw_in(stages, index, chiller_count) is some(flaw) {
      fail TableRefusal { stage: index + 1, flaw }
    }
  }

  Staging { stages: stages.list(), chiller_count }
}

fn flaw_in(stages: [Stage], index: Int, chiller_count: Int) -> Flaw? {
  require 0 <= index < stages.size
  claim (result is none) == (index < 8 and is_sound(stages, index, chiller_count))

  stage = stages[index]
  if index >= most_stages { return :one_too_many }
  if stage.chillers == nobody { return :no_chiller }
  for chiller in 0..8 {
    if chiller >= chiller_count and stage.chillers.has(chiller) { return :unknown_chiller }
  }

  (least, most) = if index == 0 { (0, 0) } else { (1, highest_kilowatts) }
  if not (least <= stage.up <= most) { return :out_of_range(:up) }
  if not (least <= stage.down <= most) { return :out_of_range(:down) }
  if stage.down > stage.up { return :down_above_up }
  if index > 0 and stage.up <= stages[index - 1].up { return :not_higher(:up) }
  if index > 0 and stage.down <= stages[index - 1].down { return :not_higher(:down) }
  none
}

pub fn Staging.chillers_at(self, stage: Int) -> Lineup {
  if stage == 0 { nobody } else { @stages[stage - 1].chillers }
}

// The stage that a running plant goes to from `last`, at a load in watts.
pub fn Staging.stage_after(self, last: Int, load: Int) -> Int {
  require 0 <= last <= @stages.size
  spec from = max(last, 1)
  claim 1 <= result <= @stages.size

  // It stops where the load calls for no further step, and the load called for each that it took.
  claim result == @stages.size or load <= @stages[result].up * 1000
  claim result == 1 or load >= @stages[result - 1].down * 1000
  claim every index in from..result { load > @stages[index].up * 1000 }
  claim every index in result..from { load < @stages[index].down * 1000 }

  var stage = max(last, 1)
  while stage < @stages.size and load > @stages[stage].up * 1000 { stage += 1 }
  while stage > 1 and load < @stages[stage - 1].down * 1000 { stage -= 1 }
  stage
}
