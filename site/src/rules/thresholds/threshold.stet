// The loads at which the sequence moves between two lineups, and whether it hunts between them.
import ../history { History, Snapshot }
import ../lineup { Lineup, nobody }
import ../alternative/plan { Plan, logged_lineups, saving }
import ./stepping { Course }
import ../study { Study }

// The load is from the reading before, which is what the sequence was answering. A switch is
// rapid if the next one undoes it within the minimum running time.
pub data Switch { at: Int, from: Lineup, to: Lineup, load: Int, is_rapid: Bool }

// There's at least one switch each way.
pub data Threshold { smaller: Lineup, larger: Lineup, ups: List<Switch>, downs: List<Switch> }

// Nothing is a switch across a gap, and the whole plant starting or stopping isn't one either.
pub fn find_switches(snapshots: [Snapshot?], lineups: [Lineup], min_run: Int) -> List<Switch> {
  var switches = List<Switch>()
  for at in 1..lineups.size {
    (from, to) = (lineups[at - 1], lineups[at])
    if from == to or from == nobody or to == nobody { continue }
    load = snapshots[at - 1]?.demand.load else continue
    next = lineups[at..].first_items(min_run).first_where(lineup => lineup != to)
    switches.push(Switch { at, from, to, load, is_rapid: next == from })
  }

  switches
}

// The one with the most rapid switches comes first.
pub fn find_thresholds(study: Study) -> List<Threshold> {
  History { fleet, snapshots, .. } = study.history
  switches = find_switches(snapshots, logged_lineups(snapshots), study.min_run())
  groups = switches.group_by(switch => (u8(switch.from), u8(switch.to)))

  var thresholds = List<Threshold>()
  for _, ups in groups {
    (smaller, larger) = (ups[0].from, ups[0].to)
    downs = groups.get((u8(larger), u8(smaller))) else continue
    if fleet.capacity(smaller) < fleet.capacity(larger) {
      thresholds.push(Threshold { smaller, larger, ups, downs })
    }
  }

  thresholds.sorted_by(threshold => (-threshold.rapid_count(), -threshold.switch_count()))
}

pub fn Threshold.switch_count(self) -> Int { @ups.size + @downs.size }

pub fn Threshold.rapid_count(self) -> Int { (@ups + @downs).count(switch => switch.is_rapid) }

pub fn Threshold.rapid_moments(self) -> List<Int> {
  (@ups + @downs).filter(switch => switch.is_rapid).map(switch => switch.at)
}

// One rapid switch may be an accident, but one in every ten is a habit.
pub fn Threshold.is_hunting(self) -> Bool {
  @rapid_count() >= 2 and @rapid_count() * 10 >= @switch_count()
}

pub fn median_load(switches: [Switch]) -> Int { median(switches.map(switch => switch.load)) }

pub fn median(loads: [Int]) -> Int { loads.sorted()[loads.size / 2] }

// The first rapid switch of the 24 hours that have the most.
pub fn Threshold.worst_moment(self, study: Study) -> Int? {
  times = @rapid_moments().sorted()
  day = study.log.readings_in(1440)
  times.max_by(
    first => times.partition_point(at => at < first + day) - times.partition_point(at => at < first)
  )
}

// In watts, the load below which the sequence steps down, and that above which it steps up.
pub data Setpoints { down: Int, up: Int }

pub data Replay { switch_count: Int, rapid_count: Int, kilowatt_hours_saved: F64 }

// What other setpoints would have done.
pub fn Threshold.replay(self, study: Study, setpoints: Setpoints) -> Replay {
  plan = @plan_for(study, setpoints)
  switches = find_switches(study.history.snapshots, plan.lineups, study.min_run())
    .filter(switch => @involves(switch.from) and @involves(switch.to))
  Replay {
    switch_count: switches.size,
    rapid_count: switches.count(switch => switch.is_rapid),
    kilowatt_hours_saved: study.log.kilowatt_hours(plan.savings.sum()),
  }
}

// This is an alternative like any other, so it follows the setpoints only as far as the load, the
// outages, the curves and the minimum run allow.
pub fn Threshold.plan_for(self, study: Study, setpoints: Setpoints) -> Plan {
  claim study.allows(result)

  History { fleet, snapshots, .. } = study.history
  logged = logged_lineups(snapshots)
  may_trade = List.filled_by(logged.size, at => {
    other = if logged[at] == @smaller { @larger } else { @smaller }
    @involves(logged[at]) and saving(fleet, snapshots, at, other) is not none
  })

  course = Course {
    smaller: @smaller,
    larger: @larger,
    logged,
    wanted: @wanted(snapshots, setpoints),
    may_trade,
    min_run: study.min_run(),
  }

  Plan.approve(fleet, snapshots, course.follow(), study.min_run())
    else panic("the replay proposed a plan that breaks a rule")
}

fn Threshold.involves(self, lineup: Lineup) -> Bool { lineup == @smaller or lineup == @larger }

// What the setpoints call for, at each reading where one of the two lineups was running.
fn Threshold.wanted(self, snapshots: [Snapshot?], setpoints: Setpoints) -> List<Lineup?> {
  var wishes = List<Lineup?>(), current: Lineup? = none
  for snapshot in snapshots {
    if snapshot is some(known) and @involves(known.running) {
      load = known.demand.load
      current = if load > setpoints.up {
        @larger
      } else if load < setpoints.down {
        @smaller
      } else {
        current else known.running
      }
    } else {
      current = none
    }

    wishes.push(current)
  }

  wishes
}
