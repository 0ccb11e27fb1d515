import ../files/log_file { read_log }
import ../rules/study { Study }
import ../rules/thresholds/threshold { find_thresholds, median_load }

test "the sample's file reads back as the very same log" {
  loaded = read_log(sample_csv(days: 6))
  expect loaded.log == sample_log(days: 6)
  expect loaded.notes.is_empty()
}

test "what the page credits in the sample is close to what its machines would really have saved" {
  set_time_limit(120s)
  study = Study.of(sample_log(days: 90), sample_settings())

  var truly_saved = 0.0
  for at, lineup in study.plan.lineups {
    snapshot = study.history.snapshots[at] else continue
    condenser = study.log.condenser[at] else continue
    load = F64(snapshot.demand.load) / 1000.0
    difference = true_power(snapshot.running, load, condenser) - true_power(lineup, load, condenser)
    truly_saved += difference / 12.0
  }

  credited = study.tally(0, study.size()).avoidable
  expect truly_saved > 5000.0
  expect 0.85 * truly_saved < credited <= truly_saved
}

fn true_power(lineup: Lineup, load: F64, condenser: F64) -> F64 {
  running = lineup.members().map(index => machines[index])
  capacity = running.sum(machine => machine.capacity)
  standby = standby_kilowatts * F64(machines.size - running.size)
  standby + running.sum(machine => machine.power(load * machine.capacity / capacity, condenser))
}

test "the threshold that was planted in the sample is the one that's found to hunt" {
  // CH-2 is called above 1,040 kW and dropped below 1,025, and a reading overshoots a little.
  worst = find_thresholds(Study.of(sample_log(days: 40), sample_settings()))[0]
  expect (worst.smaller.members(), worst.larger.members()) == ([0], [0, 1]) and worst.is_hunting()
  expect 1_040_000 < median_load(worst.ups) < 1_090_000
  expect 975_000 < median_load(worst.downs) < 1_025_000
}
