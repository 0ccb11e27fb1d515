// Another way to have run the plant. A Plan can only be made here, and only if it keeps every rule.
import ../fleet { Fleet }
import ../history { Snapshot }
import ../lineup { Lineup, all_lineups, nobody }
import ../price { price }
import ./min_run { check_min_run, keeps_min_run }
import ./search { Terms, best_lineups }

// The savings are in watts, and one may be negative where it buys a larger one nearby.
pub type Plan { pub readonly lineups: List<Lineup>, pub readonly savings: List<Int> }
  claim @lineups.size == @savings.size

pub fn logged_lineups(snapshots: [Snapshot?]) -> List<Lineup> {
  snapshots.map(snapshot => snapshot?.running else nobody)
}

spec fn is_gap(snapshots: [Snapshot?], at: Int) -> Bool {
  0 <= at < snapshots.size and snapshots[at] is none
}

// A plan may always do what was logged. It may do something else only at a believable reading, and
// with a lineup that can serve it. It also has to meet the log on both sides of a gap, or it could
// cut short a run that went on unseen.
spec fn may_choose(fleet: Fleet, snapshots: [Snapshot?], at: Int, lineup: Lineup) -> Bool {
  known = snapshots[at] else return lineup == nobody
  lineup == known.running
    or (known.baseline is not none
      and fleet.can_serve(lineup, known.demand)
      and not is_gap(snapshots, at - 1)
      and not is_gap(snapshots, at + 1))
}

// The watts saved by running this lineup in place of the logged one, or none if that's not allowed.
pub fn saving(fleet: Fleet, snapshots: [Snapshot?], at: Int, lineup: Lineup) -> Int? {
  require 0 <= at < snapshots.size
  claim (result is not none) == may_choose(fleet, snapshots, at, lineup)
  claim if lineup == (snapshots[at]?.running else nobody) { result == 0 }
  claim if result is some(saved) and snapshots[at] is some(known) and lineup != known.running {
    fleet.assess(lineup, known.demand) is :possible(power)
      and known.baseline is some(baseline)
      and saved == baseline - power
  }

  known = snapshots[at] else return if lineup == nobody { 0 } else { none }
  if lineup != known.running and is_beside_gap(snapshots, at) { return none }
  price(fleet, known, lineup)
}

fn is_beside_gap(snapshots: [Snapshot?], at: Int) -> Bool {
  (at > 0 and snapshots[at - 1] is none) or (at + 1 < snapshots.size and snapshots[at + 1] is none)
}

// This is all that approval vouches for.
pub spec fn Plan.keeps_rules(self, fleet: Fleet, snapshots: [Snapshot?], min_run: Int) -> Bool {
  @lineups.size == snapshots.size
    and (every at, lineup in @lineups {
      may_choose(fleet, snapshots, at, lineup)
        and saving(fleet, snapshots, at, lineup) == @savings[at]
    })
    and every chiller in 0..fleet.size() {
      keeps_min_run(@lineups, logged_lineups(snapshots), chiller, min_run)
    }
}

pub fn Plan.approve(
  fleet: Fleet,
  snapshots: [Snapshot?],
  lineups: [Lineup],
  min_run: Int,
) -> Plan? {
  require lineups.size == snapshots.size
  spec logged = logged_lineups(snapshots)
  spec is_served = every at, lineup in lineups { may_choose(fleet, snapshots, at, lineup) }
  spec is_steady = every chiller in 0..fleet.size() {
    keeps_min_run(lineups, logged, chiller, min_run)
  }

  claim (result is not none) == (is_served and is_steady)
  claim if result is some(plan) {
    plan.lineups == lineups and plan.keeps_rules(fleet, snapshots, min_run)
  }

  as_logged = logged_lineups(snapshots)
  for chiller in 0..fleet.size() {
    if not check_min_run(lineups, as_logged, chiller, min_run) { return none }
  }

  var savings = List<Int>()
  for at, lineup in lineups { savings.push(try saving(fleet, snapshots, at, lineup)) }
  Plan { lineups: lineups.list(), savings }
}

// The best plan that the search can find, once it has been approved.
pub fn Plan.cheapest(fleet: Fleet, snapshots: [Snapshot?], min_run: Int, change_cost: Int) -> Plan {
  claim result.keeps_rules(fleet, snapshots, min_run)

  candidates = all_lineups(fleet.size())
  terms = Terms { logged: logged_lineups(snapshots), candidates, min_run, change_cost }
  lineups = best_lineups(terms, (at, lineup) => saving(fleet, snapshots, at, lineup))
  Plan.approve(fleet, snapshots, lineups, min_run)
    else panic("the search proposed a plan that breaks a rule")
}
