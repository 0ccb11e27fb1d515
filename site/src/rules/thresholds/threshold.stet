// The loads at which the sequence moves between two lineups, and whether it hunts between them.
import ../history { History, Snapshot }
import ../lineup { Lineup, nobody }
import ../alternative/plan { logged_lineups }
import ../log { minutes_a_day }
import ../study { Study }

// The load is from the reading before, which is what the sequence was answering. A switch is
// rapid if the next one undoes it within the minimum running time.
pub data Switch { at: Int, from: Lineup, to: Lineup, load: Int, is_rapid: Bool }

// There's at least one switch each way.
pub data Threshold { smaller: Lineup, larger: Lineup, ups: List<Switch>, downs: List<Switch> }

// Nothing is a switch across a gap, and the whole plant starting or stopping isn't one either.
pub fn find_switches(snapshots: [Snapshot?], lineups: [Lineup], min_run: Int) -> List<Switch> {
  var switches = List<Switch>()
  for at in 1..lineups.size {
    (from, to) = (lineups[at - 1], lineups[at])
    if from == to or from == nobody or to == nobody { continue }
    load = snapshots[at - 1]?.demand.load else continue
    next = lineups[at..].first_items(min_run).first_where(lineup => lineup != to)
    switches.push(Switch { at, from, to, load, is_rapid: next == from })
  }

  switches
}

// The one with the most rapid switches comes first.
pub fn find_thresholds(study: Study) -> List<Threshold> {
  History { fleet, snapshots, .. } = study.history
  switches = find_switches(snapshots, logged_lineups(snapshots), study.min_run())
  groups = switches.group_by(switch => (u8(switch.from), u8(switch.to)))

  var thresholds = List<Threshold>()
  for _, ups in groups {
    (smaller, larger) = (ups[0].from, ups[0].to)
    downs = groups.get((u8(larger), u8(smaller))) else continue
    if fleet.capacity(smaller) < fleet.capacity(larger) {
      thresholds.push(Threshold { smaller, larger, ups, downs })
    }
  }

  thresholds.sorted_by(threshold => (-threshold.rapid_count(), -threshold.switch_count()))
}

pub fn Threshold.involves(self, lineup: Lineup) -> Bool { lineup == @smaller or lineup == @larger }

pub fn Threshold.switch_count(self) -> Int { @ups.size + @downs.size }

pub fn Threshold.rapid_count(self) -> Int { (@ups + @downs).count(switch => switch.is_rapid) }

pub fn Threshold.rapid_moments(self) -> List<Int> {
  (@ups + @downs).filter(switch => switch.is_rapid).map(switch => switch.at)
}

// One rapid switch may be an accident, but one in every ten is a habit.
pub fn Threshold.is_hunting(self) -> Bool {
  @rapid_count() >= 2 and @rapid_count() * 10 >= @switch_count()
}

pub fn median_load(switches: [Switch]) -> Int { median(switches.map(switch => switch.load)) }

pub fn median(loads: [Int]) -> Int { loads.sorted()[loads.size / 2] }

// The first rapid switch of the 24 hours that have the most.
pub fn Threshold.worst_moment(self, study: Study) -> Int? {
  times = @rapid_moments().sorted()
  day = study.log.readings_in(minutes_a_day)
  times.max_by(
    first => times.partition_point(at => at < first + day) - times.partition_point(at => at < first)
  )
}
