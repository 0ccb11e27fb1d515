// How the running set compares with every other combination at one reading.
import ../fleet { Verdict }
import ../history { Snapshot }
import ../lineup { Lineup, all_lineups, nobody }
import ../study { Study }

pub data Choice { lineup: Lineup, power: Int }

pub data RuledOut { lineup: Lineup, verdict: Verdict }

pub type Finding =
  | gap
  | stopped
  | faulty
  // Nothing that's allowed would have drawn less.
  | best
  // This would have drawn less, but the plan found no change to it that's allowed and that pays.
  | fleeting(Lineup)
  | avoidable(Lineup, watts: Int)
  // The plan holds this through a reading at which it saves nothing.
  | holding(Lineup, extra_watts: Int)

// The choices include the running set, and begin with the one that draws least.
pub data Comparison { finding: Finding, choices: List<Choice> = [], ruled_out: List<RuledOut> = [] }

pub fn Comparison.at(study: Study, position: Int) -> Comparison {
  snapshot = study.history.snapshots[position] else return Comparison { finding: :gap }
  if snapshot.running == nobody { return Comparison { finding: :stopped } }
  baseline = snapshot.baseline else return Comparison { finding: :faulty }

  var choices: List<Choice> = [Choice { lineup: snapshot.running, power: baseline }]
  var ruled_out = List<RuledOut>()
  for lineup in all_lineups(study.duties.size).sorted_by(each => each.size()) {
    if lineup == snapshot.running { continue }
    match study.history.fleet.assess(lineup, snapshot.demand) {
      :possible(power) => choices.push(Choice { lineup, power })
      verdict => ruled_out.push(RuledOut { lineup, verdict })
    }
  }

  choices.sort_by(choice => choice.power)
  Comparison {
    finding: finding_at(study, position, snapshot, choices[0].lineup),
    choices,
    ruled_out,
  }
}

fn finding_at(study: Study, position: Int, snapshot: Snapshot, cheapest: Lineup) -> Finding {
  (planned, saved) = (study.plan.lineups[position], study.plan.savings[position])
  if planned != snapshot.running {
    if saved > 0 { :avoidable(planned, saved) } else { :holding(planned, -saved) }
  } else {
    if cheapest == snapshot.running { :best } else { :fleeting(cheapest) }
  }
}
