import ../../fixture { minute_at, morning, study_of }
import ../lineup { lineup_of }
import ../pictures { lineups_in, snapshots_in }
import ../settings { Outage }

// Each switch's position, and whether it's undone within three readings.
fn switches_in(picture: Str) -> List<(Int, Bool)> {
  find_switches(snapshots_in(picture), lineups_in(picture), 3).map(each => (each.at, each.is_rapid))
}

test switches_in {
  ".aa."    => []
  "aa?22"   => []
  "a22aaa2" => [(1, true), (3, false), (6, false)]
  "a2a2"    => [(1, true), (2, true), (3, false)]
  "a2?a"    => [(1, false)]
  "a2ba"    => [(1, false), (2, false), (3, false)]
}

test "a switch has the load that came before it" {
  var snapshots = snapshots_in("a2")
  if edit snapshots[0] is some(before) { before.demand.load = 550_000 }
  expect find_switches(snapshots, lineups_in("a2"), 3).map(switch => switch.load) == [550_000]
}

test "the morning hunts between CH-1 and both" {
  study = study_of(morning)
  [threshold] = find_thresholds(study) else panic("the morning has one threshold")
  expect (threshold.smaller, threshold.larger) == (lineup_of([0]), lineup_of([0, 1]))
  expect (threshold.switch_count(), threshold.rapid_count()) == (6, 3)
  expect threshold.is_hunting() and threshold.worst_moment(study) == 19
}

test "a threshold needs a switch each way, and one rapid switch isn't hunting" {
  expect find_thresholds(study_of("aaa222")).is_empty()
  expect not find_thresholds(study_of("aaa2aaa"))[0].is_hunting()
}

test "a stuck flow meter gives no switch its load" {
  expect find_thresholds(study_of("aa22as22aa"))[0].ups.map(switch => switch.load) == [628_500]
}

test "it's hunting if one switch in ten is rapid, and not if fewer are" {
  // Each of these has two rapid switches among twenty, and the second then has one more.
  twenty = "aa2aa2aa{"22aa".repeat(8)}"
  expect find_thresholds(study_of(twenty))[0].is_hunting()
  expect not find_thresholds(study_of("{twenty}22"))[0].is_hunting()
}

fn replay_of(study: Study, down: Int, up: Int) -> (Int, Int, F64) {
  replay = find_thresholds(study)[0].replay(study, Setpoints { down: down * 1000, up: up * 1000 })
  (replay.switch_count, replay.rapid_count, replay.kilowatt_hours_saved)
}

test "setpoints above the load keep to CH-1, and those below it keep to both" {
  // Either way there's one switch, to meet the log beside the gap.
  study = study_of(morning)
  expect replay_of(study, 700, 750) == (1, 0, 150.0)
  expect replay_of(study, 400, 500) == (1, 0, -150.0)
}

test "between the setpoints, the sequence stays as it was" {
  // It begins the morning on CH-1, and comes out of the gap on both.
  expect replay_of(study_of(morning), 500, 700) == (0, 0, 125.0)
}

test "a replay doesn't start a chiller that's out" {
  outage = Outage { chiller: 1, from: minute_at(0), to: minute_at(9) }
  expect replay_of(study_of(morning, outages: [outage]), 400, 500) == (2, 0, -50.0)
}

test "a replay counts only its own threshold's switches" {
  // The switch from CH-1 to CH-2 stays, and has nothing to do with these setpoints.
  expect replay_of(study_of("aaaaaaaa22222222aabb"), 700, 750) == (0, 0, 100.0)
}

// The replay of a picture, which comes after CH-1 has been seen alone and with CH-2, and a stop.
fn replayed(picture: Str, down: Int, up: Int, outages: List<Outage> = []) -> List<Lineup> {
  seen = "aaaaaa222222kkkkkkllllll."
  study = study_of(seen + picture, outages: outages)
  setpoints = Setpoints { down: down * 1000, up: up * 1000 }
  find_thresholds(study)[0].plan_for(study, setpoints).lineups[seen.size..].list()
}

test "a step can't be held through a stop, but its hold ends at another combination" {
  expect replayed("222k..", 500, 600) == lineups_in("2222..")
  expect replayed("222kbb", 500, 600) == lineups_in("222abb")
  expect replayed("lllabb", 500, 600) == lineups_in("aaa2bb")
}

test "a step that the log took too is taken, even if it can't be held" {
  expect replayed("222lHH.", 500, 600) == lineups_in("222a22.")
  expect replayed("llHll.", 500, 600) == lineups_in("aa22a.")
}

test "a replay steps up early, if that's the only way for the run to last" {
  expect replayed("22222H.", 700, 750) == lineups_in("aaaa22.")
}

test "a step that an outage forces is held like any other" {
  outage = Outage { chiller: 1, from: minute_at(28), to: minute_at(29) }
  expect replayed("aaaa2222.", 400, 500, outages: [outage]) == lineups_in("222aa222.")
}
