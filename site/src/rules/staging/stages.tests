import ../lineup { lineup_of }

const first = Stage { chillers: lineup_of([0]) }

fn both(up: Int, down: Int) -> Stage { Stage { chillers: lineup_of([0, 1]), up, down } }

fn refusal_of(stages: List<Stage>) -> TableRefusal? {
  _ = Staging.of(stages, 2) catch refusal { return refusal }
  none
}

fn ladder(size: Int) -> List<Stage> { List.filled_by(size, index => both(index, index)) }

test "a table has one to eight stages" {
  expect refusal_of([]) == TableRefusal { stage: 1, flaw: :missing }
  expect refusal_of(ladder(1)) is none and refusal_of(ladder(8)) is none
  expect refusal_of(ladder(9)) == TableRefusal { stage: 9, flaw: :one_too_many }
}

test "a stage has one or more of the log's chillers" {
  expect refusal_of([Stage { chillers: nobody }]) == TableRefusal { stage: 1, flaw: :no_chiller }
  expect refusal_of([first, Stage { chillers: lineup_of([0, 2]), up: 650, down: 550 }])
    == TableRefusal { stage: 2, flaw: :unknown_chiller }
}

fn flaw_of_second(up: Int, down: Int) -> Flaw? { refusal_of([first, both(up, down)])?.flaw }

test flaw_of_second {
  1, 1             => none
  100_000, 100_000 => none
  100_001, 550     => :out_of_range(:up)
  0, 0             => :out_of_range(:up)
  650, 0           => :out_of_range(:down)
  650, 651         => :down_above_up
}

test "both loads rise from stage to stage, though deadbands may overlap" {
  expect refusal_of([first, both(650, 550), both(651, 551)]) is none
  expect refusal_of([first, both(650, 550), both(650, 600)])
    == TableRefusal { stage: 3, flaw: :not_higher(:up) }
  expect refusal_of([first, both(650, 550), both(900, 550)])
    == TableRefusal { stage: 3, flaw: :not_higher(:down) }
}

fn stage_after(last: Int, load: Int) -> Int {
  Staging.of([first, both(650, 550), both(900, 800)], 2).stage_after(last, load)
}

// A load that's exactly on a setpoint makes no step.
test stage_after {
  0, 0       => 1
  0, 650_000 => 1
  1, 650_001 => 2
  0, 900_001 => 3
  2, 550_000 => 2
  2, 549_999 => 1
  3, 799_999 => 2
  3, 100_000 => 1
}
