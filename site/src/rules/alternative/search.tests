import ./min_run { check_min_run }
import ../pictures { lineups_in, small_fleet, snapshots_in }
import ./plan { Plan }

fn cheapest(logged: Str, out: Str = "", min_run: Int = 3, change_cost: Int = 1) -> List<Lineup> {
  Plan.cheapest(small_fleet(), snapshots_in(logged, out: out), min_run, change_cost).lineups
}

test "the better chiller takes over wherever there's time for it" {
  expect cheapest("...2a2a...") == lineups_in("...bbbb...")
  expect cheapest("...aa...") == lineups_in("...aa...")
  expect cheapest("") == []
}

test "an outage leaves the next best" {
  expect cheapest("222222222", out: "...bbb...") == lineups_in("bbbaaabbb")
}

test "a change has to be worth its cost" {
  expect cheapest("aaa", change_cost: 59_999) == lineups_in("bbb")
  expect cheapest("aaa", change_cost: 60_000) == lineups_in("aaa")
}

test "a chiller that has just started isn't stopped, even for a saving" {
  // The plan can't begin until the third reading, when a has run for only two.
  expect cheapest("aaaaaaa", out: "bb") == lineups_in("aaabbbb")
}

type Mark = a | b | both | stopped | gap
data Step { mark: Mark, is_a_out: Bool, is_b_out: Bool }
type Steps = List<Step> where it.size <= 8
type MinRun = Int where 1 <= it <= 3

fn pictures_of(steps: [Step]) -> (Text, Text) {
  logged = steps.map(step => "ab2.?".bytes[Int(step.mark)]).utf8_lossy()
  out = steps.map(step => "{Char(".ab2"[Int(step.is_a_out) + 2 * Int(step.is_b_out)])}").join("")
  (logged, out)
}

// Every chain of stretches that completes `so_far`, whether or not it keeps the rules.
fn every_chain(so_far: Str, logged: Str, min_run: Int) -> Set<Text> {
  if so_far.size == logged.size { return Set.of([Text(so_far)]) }
  var chains = Set<Text>()
  for end in so_far.size + min_run..=logged.size {
    length = end - so_far.size
    for stretch in [
      Text(logged[so_far.size..end]),
      "a".repeat(length),
      "b".repeat(length),
      "2".repeat(length),
    ] {
      for chain in every_chain(so_far + stretch, logged, min_run) { chains.add(chain) }
    }
  }

  chains
}

test "the search saves as much as trying every chain of stretches" (steps: Steps, least: MinRun) {
  (logged, out) = pictures_of(if least == 1 { steps.first_items(4) } else { steps[..] })
  (fleet, snapshots) = (small_fleet(), snapshots_in(logged, out: out))

  // The log may be followed for any time at all before the first change.
  var best = 0
  for first_change in 0..logged.size {
    for chain in every_chain(logged[..first_change], logged, least) {
      plan = Plan.approve(fleet, snapshots, lineups_in(chain), least) else continue
      best = max(best, plan.savings.sum())
    }
  }

  expect Plan.cheapest(fleet, snapshots, least, 0).savings.sum() == best
}

type Gain = Int where -3 <= it <= 5
data Spell { step: Step, length: MinRun, gains: [Gain?; 3] }

test "whatever the gains, the search keeps the minimum run" (spells: List<Spell>, least: MinRun) {
  readings = spells.flat_map(spell => List.filled(spell.length, spell))
  logged = lineups_in(pictures_of(readings.map(spell => spell.step)).0)
  terms = Terms { logged, candidates: lineups_in("ab2"), min_run: least + 1, change_cost: 1 }
  found = best_lineups(terms, (at, lineup) => { Int(try readings[at].gains[Int(u8(lineup)) - 1]) })

  for chiller in 0..2 { expect check_min_run(found, logged, chiller, least + 1) }
}

test "a short run can't hide in a gap" {
  // A has only just started when the gap comes, and has nearly finished when the second one ends.
  expect cheapest("...a?aaaaaaa") == lineups_in("...a.aaabbbb")
  expect cheapest("aaaaaaa?a...") == lineups_in("bbbbaaa.a...")
}

data Lost { spell: Spell, is_first_lost: Bool }

test "the minimum run is kept, whatever really happened in the gaps" (
  all: List<Lost>,
  least: MinRun,
) {
  var truth = "", logged = ""
  for each in all {
    marks = pictures_of(List.filled(each.spell.length, each.spell.step)).0.replace("?", "a")
    truth.add(marks)
    logged.add(if each.is_first_lost { "?{marks[1..]}" } else { marks })
  }

  var plan = cheapest(logged, min_run: least + 1)
  for at, really in lineups_in(truth) {
    if logged[at] == '?' { plan[at] = really }
  }

  for chiller in 0..2 {
    expect check_min_run(plan, lineups_in(truth), chiller, least + 1)
  }
}
