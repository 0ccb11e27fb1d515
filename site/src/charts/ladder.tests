import ../fixture { staging_of, study_of, usual_staging }
import ./tracing { heights_at }

fn kilowatts(ladder: Ladder, reaches: [Reach]) -> List<(F64, F64)> {
  reaches.map(
    reach => ((reach.left * ladder.loads.top).round(), (reach.right * ladder.loads.top).round())
  )
}

// The height of the column at this load, in minutes.
fn minutes_at(ladder: Ladder, load: F64) -> Int {
  heights_at(ladder.columns, load / ladder.loads.top, ladder.hours.top * 60.0).last() else 0
}

test "each column has the running time at its load, without gaps or stops" {
  ladder = Ladder.of(study_of("..lHaa?22l2.."), [])
  expect [1.0, 314.0, 628.5, 800.0, 1047.5].map(load => minutes_at(ladder, load))
    == [0, 30, 75, 0, 15]
}

test "neighboring stages overlap in their deadband" {
  ladder = Ladder.of(study_of(".lHaa."), usual_staging().stages)
  expect kilowatts(ladder, ladder.stages) == [(0.0, 650.0), (550.0, 1200.0)]
  expect kilowatts(ladder, ladder.deadbands) == [(550.0, 650.0)]
}

test "the scale takes in a stage that's above every load, unless it's far above" {
  staging = staging_of(2, [([0], 0, 0), ([1], 900, 800), ([0, 1], 100_000, 90_000)])
  ladder = Ladder.of(study_of(".aa."), staging.stages)
  expect kilowatts(ladder, ladder.stages) == [(0.0, 900.0), (800.0, 1000.0), (1000.0, 1000.0)]
  expect kilowatts(ladder, ladder.deadbands) == [(800.0, 900.0)]
}

test "a plant that never ran has no columns" {
  expect Ladder.of(study_of("..?."), usual_staging().stages).columns == ""
}
