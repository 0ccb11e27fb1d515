import ../pictures { lineups_in, small_fleet, snapshots_in }

// The kilowatts saved at each reading, with a minimum run of three readings.
fn savings_of(logged: Str, plan: Str, out: Str = "") -> List<Int>? {
  approved = try Plan.approve(small_fleet(), snapshots_in(logged, out: out), lineups_in(plan), 3)
  approved.savings.map(watts => watts / 1000)
}

test "a plan saves the difference from what ran, which may be a loss" {
  expect savings_of("222aaa.", "bbbbbb.") == [50, 50, 50, 20, 20, 20, 0]
  expect savings_of("22b", "aaa") == [30, 30, -20]
}

test "a plan has to meet the load with chillers that are in service and were seen" {
  expect savings_of("aaa", "...") is none
  expect savings_of("aaa", "ccc") is none
  expect savings_of("aaa", "bbb", out: "..b") is none
  expect savings_of("aaa", "bbb", out: "..a") == [20, 20, 20]
}

test "a plan can't make a short run, or cut a logged run short" {
  expect savings_of("aaaaaaaa", "aaabbaaa") is none
  expect savings_of(".aaaaaa", ".aabbbb") is none
  expect savings_of(".aaaaaa", ".aaabbb") == [0, 0, 0, 0, 20, 20, 20]
}

test "a short run that really happened may stay, but only where nothing is changed" {
  expect savings_of("aaa2aaa", "aaa2aaa") == [0, 0, 0, 0, 0, 0, 0]
  expect savings_of("aaa2aaa", "aaabaaa") is none
}

test "a plan does nothing in a gap, and time in one doesn't count toward a run" {
  expect savings_of("aa?aa", "bbbbb") is none
  expect savings_of("aa?aa", "bb.bb") is none
  expect savings_of("aaaaaa?aa", "bbbaaa.aa") == [20, 20, 20, 0, 0, 0, 0, 0, 0]
}

test "a plan has to meet the log on both sides of a gap" {
  expect savings_of("aaa?aa", "bbb.aa") is none
  expect savings_of("aa?aaa", "aa.bbb") is none
}
