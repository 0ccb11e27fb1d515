// What it's worth to run another lineup at one reading. The alternative, a threshold's replay and a
// table's replay all price their readings here, so they can't come to disagree.
import ./fleet { Fleet }
import ./history { Snapshot }
import ./lineup { Lineup }

// The watts saved by running this lineup in place of the logged one, or none if it's unpriced.
pub fn price(fleet: Fleet, known: Snapshot, lineup: Lineup) -> Int? {
  if lineup == known.running { return 0 }
  baseline = try known.baseline
  :possible(power) = fleet.assess(lineup, known.demand) else return none
  baseline - power
}
