import ./rules/lineup { lineup_of }
import ./rules/staging/replay_model { Rungs, staging_from }

test whole_number {
  "650"     => 650
  " 1,300 " => 1300
  ""        => none
  "650.5"   => none
  "650,5"   => none
  "2.000"   => none
  "650 kW"  => none
  "1e999"   => none
}

test "a table reads back from its own entries" (rungs: Rungs) {
  staging = staging_from(rungs)
  expect read_entries(entries_of(staging), 4) == staging
}

test "loads that are left in the first stage don't count" {
  entry = Entry { chillers: lineup_of([0]), up: "650", down: "oops" }
  expect read_entries([entry], 1).stages == [Stage { chillers: lineup_of([0]) }]
}
