import ./lineup { all_lineups, lineup_of, nobody }
import ./pictures { curve_seen_at }
import ./settings { Outage, out_of_service }

fn big_and_small() -> Fleet {
  big = curve_seen_at(1000, [(400, 90), (600, 110)])
  Fleet { curves: [big, curve_seen_at(500, [(200, 50), (600, 120)])], standby: [0, 0] }
}

fn verdict(chillers: [Int], kilowatts: Int, out: [Int] = []) -> Verdict {
  demand = Demand { load: kilowatts * 1000, band: 0, out: lineup_of(out) }
  big_and_small().assess(lineup_of(chillers), demand)
}

test "a lineup draws the sum of what its chillers draw at their shares" {
  expect big_and_small().shares(lineup_of([0, 1]), 600_000) == [400_000, 200_000]
  expect verdict([0, 1], 600) == :possible(140_000)
  expect verdict([0], 600) == :possible(110_000)
}

test "a chiller isn't asked for more than its rating, even if it once gave that" {
  expect verdict([1], 600) == :too_small
  expect verdict([], 1) == :too_small
}

test "one chiller that's out, or that wasn't seen at its share, rules out the lineup" {
  expect verdict([0, 1], 600, out: [1]) == :out(1)
  expect verdict([0], 600, out: [1]) == :possible(110_000)
  expect verdict([0, 1], 900) == :unobserved(1)
}

test "an outage covers every reading that it touches, and no others" {
  outages = [Outage { chiller: 2, from: 104, to: 110 }]
  out = [95, 100, 105, 110].map(from => out_of_service(outages, from, from + 5))
  expect out == [nobody, lineup_of([2]), lineup_of([2]), nobody]
}

test "every combination is listed once" {
  expect all_lineups(2).map(lineup => lineup.members()) == [[0], [1], [0, 1]]
  expect all_lineups(6).size == 63
}
