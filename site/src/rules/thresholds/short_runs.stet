// Sorts each chiller's short runs, so that Thresholds shows every one of them just once.
import ../facts
import ../lineup { nobody }
import ../study { Study }
import ./threshold { Threshold, median }

// One chiller's short runs, by how they came about.
pub data ShortRuns {
  // These have the whole plant stopped in the reading before and the one after. They belong to no
  // threshold, since no load is measured while the plant is stopped.
  from_stopped_plant: Int = 0,
  // These began with a rapid switch of one of the thresholds.
  at_thresholds: Int = 0,
  // For each that is left, the load in the reading before it, unless that's a gap.
  others: List<Int?> = [],
}

pub fn ShortRuns.of(study: Study, thresholds: [Threshold], chiller: Int) -> ShortRuns {
  require 0 <= chiller < study.duties.size

  // None is left out, and none is counted twice.
  claim result.from_stopped_plant + result.at_thresholds + result.others.size
    == range_list(0, study.size())
      .count(at => facts.is_short_start(study.log, study.settings, chiller, at))

  snapshots = study.history.snapshots
  rapid = Set.of(thresholds.flat_map(threshold => threshold.rapid_moments()))
  var sorted = ShortRuns {}
  for done, run in study.short_runs_in(chiller, 0, study.size()) {
    invariant sorted.from_stopped_plant + sorted.at_thresholds + sorted.others.size == done

    if [run.from - 1, run.to].all(at => snapshots[at]?.running == nobody) {
      sorted.from_stopped_plant += 1
    } else if rapid.has(run.from) {
      sorted.at_thresholds += 1
    } else {
      sorted.others.push(snapshots[run.from - 1].map(before => Int(before.demand.load)))
    }
  }

  sorted
}

// It's none if every one of the others began just after a gap, or there are none.
pub fn ShortRuns.typical_load(self) -> Int? {
  loads = @others.filter_map(load => load)
  if loads.is_empty() { none } else { median(loads) }
}
