// A staging table as it's typed, and what the page says of one that's refused.
import ./files/numbers { read_number }
import ./rules/lineup { Lineup, nobody }
import ./rules/staging/stages { TableRefusal, Stage, Staging, highest_kilowatts, most_stages }

pub data Entry { chillers: Lineup = nobody, up: Text = "", down: Text = "" }

// With no table, there's one stage to fill in.
pub fn entries_of(staging: Staging?) -> List<Entry> {
  stages = staging?.stages else return [Entry {}]
  List.filled_by(stages.size, index => {
    Stage { chillers, up, down } = stages[index]
    if index == 0 { Entry { chillers } } else { Entry { chillers, up: "{up}", down: "{down}" } }
  })
}

// What isn't a whole number is taken as 0, which is refused with the same reason. The first stage
// has no loads, whatever it had before the one above it was removed.
pub fn read_entries(entries: [Entry], chiller_count: Int) -> Staging {
  stages = List.filled_by(entries.size, index => {
    Entry { chillers, up, down } = entries[index]
    if index == 0 { return Stage { chillers } }
    Stage { chillers, up: whole_number(up) else 0, down: whole_number(down) else 0 }
  })

  Staging.of(stages, chiller_count)
}

// A point is never taken, since 2.000 is two thousand in some countries.
fn whole_number(text: Str) -> Int? {
  if text.has('.') { return none }
  number = try read_number(text.trim(), :point)
  if number == number.floor() { number.to_int() } else { none }
}

pub fn explain(refusal: TableRefusal) -> Text {
  reason: Text = match refusal.flaw {
    :missing => "is missing"
    :one_too_many => "is one too many, since a table has at most {most_stages}"
    :no_chiller => "has no chiller"
    :unknown_chiller => "has a chiller that isn't in this log"
    :out_of_range(direction) => {
      "needs its {direction.name} load in whole kW, from 1 to {highest_kilowatts.with_commas()}"
    }
    :down_above_up => "has a down load that's above its up load"
    :not_higher(direction) => {
      "needs a higher {direction.name} load than stage {refusal.stage - 1} has"
    }
  }

  "Stage {refusal.stage} {reason}."
}
