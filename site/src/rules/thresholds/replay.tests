import ../../fixture { minute_at, morning, study_of }
import ../lineup { lineup_of }
import ../pictures { lineups_in }
import ../settings { Outage }
import ./threshold { find_thresholds }

fn replay_of(study: Study, down: Int, up: Int) -> (Int, Int, F64) {
  replay = ThresholdReplay.of(study, find_thresholds(study)[0], Setpoints { down, up })
  (replay.switch_count, replay.rapid_count, replay.kilowatt_hours_saved)
}

test "setpoints above the load keep to CH-1, and those below it keep to both" {
  // Either way there's one switch, to meet the log beside the gap.
  study = study_of(morning)
  expect replay_of(study, 700, 750) == (1, 0, 150.0)
  expect replay_of(study, 400, 500) == (1, 0, -150.0)
}

test "between the setpoints, the sequence stays as it was" {
  // It begins the morning on CH-1, and comes out of the gap on both.
  expect replay_of(study_of(morning), 500, 700) == (0, 0, 125.0)
}

test "a replay doesn't start a chiller that's out" {
  outage = Outage { chiller: 1, from: minute_at(0), to: minute_at(9) }
  expect replay_of(study_of(morning, outages: [outage]), 400, 500) == (2, 0, -50.0)
}

test "a replay counts only its own threshold's switches" {
  // The switch from CH-1 to CH-2 stays, and has nothing to do with these setpoints.
  expect replay_of(study_of("aaaaaaaa22222222aabb"), 700, 750) == (0, 0, 100.0)
}

// The replay of a picture, which comes after CH-1 has been seen alone and with CH-2, and a stop.
fn replayed(picture: Str, down: Int, up: Int, outages: List<Outage> = []) -> List<Lineup> {
  seen = "aaaaaa222222kkkkkkllllll."
  study = study_of(seen + picture, outages: outages)
  plan = plan_for(study, find_thresholds(study)[0], Setpoints { down, up })
  plan.lineups[seen.size..].list()
}

test "a step can't be held through a stop, but its hold ends at another combination" {
  expect replayed("222k..", 500, 600) == lineups_in("2222..")
  expect replayed("222kbb", 500, 600) == lineups_in("222abb")
  expect replayed("lllabb", 500, 600) == lineups_in("aaa2bb")
}

test "a step that the log took too is taken, even if it can't be held" {
  expect replayed("222lHH.", 500, 600) == lineups_in("222a22.")
  expect replayed("llHll.", 500, 600) == lineups_in("aa22a.")
}

test "a replay steps up early, if that's the only way for the run to last" {
  expect replayed("22222H.", 700, 750) == lineups_in("aaaa22.")
}

test "a step that an outage forces is held like any other" {
  outage = Outage { chiller: 1, from: minute_at(28), to: minute_at(29) }
  expect replayed("aaaa2222.", 400, 500, outages: [outage]) == lineups_in("222aa222.")
}

// The log runs the larger for 1,000 readings at a time, and only it can carry the last of them.
test "the largest log is followed under the longest minimum run, though each stretch ends badly" {
  set_time_limit(120s)
  (smaller, larger) = (lineup_of([each(0, 2)]), lineup_of([0, 1]))
  logged = List.filled_by(529 * 1001, at => if at % 1001 == 1000 { nobody } else { larger })
  course = Course {
    smaller,
    larger,
    logged,
    wanted: logged.map(lineup => if lineup == nobody { none } else { smaller }),
    may_trade: List.filled_by(logged.size, at => at % 1001 < 999),
    min_run: 480,
  }

  stretch = List.filled(520, smaller) + List.filled(480, larger) + [nobody]
  expect course.follow() == stretch.repeat(529)
}
