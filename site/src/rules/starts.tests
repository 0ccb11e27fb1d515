// In a picture, # is running, a dot is stopped and ? is a gap.
fn states_in(picture: Str) -> List<State> {
  picture.bytes.map(mark => match mark {
    '#' => State.on
    '.' => State.off
    else => State.unknown
  })
}

fn starts_in(picture: Str) -> List<Int> { find_starts(states_in(picture)) }

test starts_in {
  ""        => []
  "###"     => []
  ".#.#.##" => [1, 3, 5]
  "##??##"  => []
  "..??##"  => []
  "?#.#?.#" => [3, 6]
}

test "a chiller that draws only its standby power is stopped" {
  expect state_of(Reading { power: 10_000 }, 10_000) == :off
  expect state_of(Reading { power: 10_001 }, 10_000) == :on
  expect state_of(Reading { cooling: 500_000 }, 10_000) == :unknown
}

test "a run is short only if its start and its stop were both seen" {
  runs = find_runs(states_in("#.##.###.#?.#"))
  expect runs.map(run => (run.from, run.to)) == [(2, 4), (5, 8), (9, 10), (12, 13)]
  expect runs.map(run => run.is_short(3)) == [true, false, false, false]
}
