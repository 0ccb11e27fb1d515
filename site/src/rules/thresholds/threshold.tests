import ../../fixture { morning, study_of }
import ../lineup { lineup_of }
import ../pictures { lineups_in, snapshots_in }

// Each switch's position, and whether it's undone within three readings.
fn switches_in(picture: Str) -> List<(Int, Bool)> {
  find_switches(snapshots_in(picture), lineups_in(picture), 3).map(each => (each.at, each.is_rapid))
}

test switches_in {
  ".aa."    => []
  "aa?22"   => []
  "a22aaa2" => [(1, true), (3, false), (6, false)]
  "a2a2"    => [(1, true), (2, true), (3, false)]
  "a2?a"    => [(1, false)]
  "a2ba"    => [(1, false), (2, false), (3, false)]
}

test "a switch has the load that came before it" {
  var snapshots = snapshots_in("a2")
  if edit snapshots[0] is some(before) { before.demand.load = 550_000 }
  expect find_switches(snapshots, lineups_in("a2"), 3).map(switch => switch.load) == [550_000]
}

test "the morning hunts between CH-1 and both" {
  study = study_of(morning)
  [threshold] = find_thresholds(study) else panic("the morning has one threshold")
  expect (threshold.smaller, threshold.larger) == (lineup_of([0]), lineup_of([0, 1]))
  expect (threshold.switch_count(), threshold.rapid_count()) == (6, 3)
  expect threshold.is_hunting() and threshold.worst_moment(study) == 19
}

test "a threshold needs a switch each way, and one rapid switch isn't hunting" {
  expect find_thresholds(study_of("aaa222")).is_empty()
  expect not find_thresholds(study_of("aaa2aaa"))[0].is_hunting()
}

test "a stuck flow meter gives no switch its load" {
  expect find_thresholds(study_of("aa22as22aa"))[0].ups.map(switch => switch.load) == [628_500]
}

test "it's hunting if one switch in ten is rapid, and not if fewer are" {
  // Each of these has two rapid switches among twenty, and the second then has one more.
  twenty = "aa2aa2aa{"22aa".repeat(8)}"
  expect find_thresholds(study_of(twenty))[0].is_hunting()
  expect not find_thresholds(study_of("{twenty}22"))[0].is_hunting()
}
