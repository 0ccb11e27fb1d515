import ../../fixture {
  early_staging, lead_only, outage_of, plain_day, staging_of, study_of, usual_staging,
}
import ../../sample/year { sample_log, sample_settings }
import ../settings { Outage, RestMinutes, Settings }

// The kilowatt-hours saved, each chiller's starts, and the minutes that are unpriced.
fn outcome(
  picture: Str,
  staging: Staging,
  outages: List<Outage> = [],
  rest: RestMinutes = 0,
) -> (F64, List<Int>, Int) {
  study = study_of(picture, outages, rest: rest)
  replay = StagingReplay.of(study, staging)
  (study.log.kilowatt_hours(replay.saved()), replay.starts, replay.unpriced() * 15)
}

test "savings and losses both count" {
  expect outcome(plain_day, usual_staging()) == (100.0, [1, 0], 0)
  expect outcome(plain_day, staging_of(2, [([0], 0, 0), ([0, 1], 600, 500)])) == (-125.0, [1, 1], 0)
}

test "each stage has its own time, and a chiller that wasn't learned leaves it unpriced" {
  replay = StagingReplay.of(study_of(".lHaalHll."), usual_staging())
  expect replay.starts == [1, 2]
  expect replay.accounts == [
    Account { readings: 2 },
    Account { readings: 4, unpriced: 1 },
    Account { readings: 4, unpriced: 2 },
  ]
}

test "an outage costs the saving that its chiller would have made" {
  picture = ".bbbbbbbbaaaaaaaa."
  expect outcome(picture, usual_staging()) == (80.0, [1, 0], 0)
  expect outcome(picture, usual_staging(), [outage_of(0, "06:45", "08:15")]) == (20.0, [2, 1], 0)
  expect outcome(picture, usual_staging(), [outage_of(0, "06:30", "08:15")]) == (0.0, [1, 1], 0)
}

test "a gap is no start, and adds to no figure" {
  expect outcome(".ll?HH?aal.", usual_staging()) == (0.0, [1, 0], 30)
  replay = StagingReplay.of(study_of(".ll?HH?aal."), usual_staging())
  expect replay.accounts.map(account => account.readings) == [2, 3, 4]
}

test "a reading beside a gap is priced" {
  expect outcome(".aaaaaaaa2?2.", usual_staging()).0 == 25.0
}

test "beside a gap or inside one, a chiller starts just when the log starts it" {
  // CH-1's flow is blank in an f, so that's a gap, but its start is seen.
  second_only = staging_of(2, [([1], 0, 0)])
  expect outcome(".faa.", second_only).1 == [1, 0]
  expect outcome("af22", lead_only()).1 == [0, 1]
}

test "a chiller that comes back from isolation already running makes no start" {
  second_only = staging_of(2, [([1], 0, 0)])
  expect outcome(".xxaa", second_only, [outage_of(1, "06:15", "06:45")]).1 == [1, 0]
}

test "what runs in the first row is no start" { expect outcome("aaaa", lead_only()).1 == [0, 0] }

test "a faulty reading is unpriced, unless it runs what the log ran" {
  picture = ".bbbbbbbbh."
  expect outcome(picture, staging_of(2, [([1], 0, 0)])) == (0.0, [0, 1], 15)
  expect outcome(picture, lead_only()).2 == 120
}

test "a run that's finished while the plant is stopped is unpriced, at stage 0" {
  replay = StagingReplay.of(study_of(".a.."), lead_only())
  expect replay.accounts[0] == Account { readings: 3, unpriced: 1 }
}

test "ratings that fall short are counted, and unpriced" {
  expect outcome(".aHHaa.", lead_only()) == (0.0, [1, 1], 0)
  expect StagingReplay.of(study_of(".aHHaa."), lead_only()).shortfall == 0

  outage = outage_of(1, "06:45", "07:30")
  expect outcome(".aHHaa.", lead_only(), [outage]) == (0.0, [1, 0], 30)
  expect StagingReplay.of(study_of(".aHHaa.", [outage]), lead_only()).shortfall == 2
}

test "ratings that fall short are counted even where the log ran the same chillers" {
  study = Study.of(study_of(".HH.").log, Settings { capacities: [500_000, 500_000] })
  replay = StagingReplay.of(study, lead_only())
  expect (replay.shortfall, replay.unpriced()) == (2, 0)
}

test "the figures follow a rest" {
  (rest, unpriced) = each((0, 75), (15, 75), (16, 60), (30, 60))
  expect outcome(".laalaaal.", early_staging(), rest: rest).2 == unpriced
  expect outcome(".bbbbbbbb.aaaaaaaa.", lead_only()) == (80.0, [2, 0], 0)
  expect outcome(".bbbbbbbb.aaaaaaaa.", lead_only(), rest: 30) == (70.0, [2, 1], 15)
}

test "a rest that outlasts a gap makes a start that the gap would have hidden" {
  expect outcome(".laal?aaal.", early_staging(), rest: 30).1 == [1, 1]
  expect outcome(".laal?aaal.", early_staging(), rest: 45).1 == [1, 2]
}

test "a rest makes no shortfall" {
  expect StagingReplay.of(study_of(".HHlHH.ll.", rest: 480), usual_staging()).shortfall == 0
}

test "the engineer's table saves 94.6 MWh on the sample, and 94.7 with a rest of 30 minutes" {
  set_time_limit(120s)
  (rest, saved, starts, unpriced) = each((0, "94.6", 1162, 15_270), (30, "94.7", 1192, 16_370))
  study = Study.of(sample_log(), Settings { ..sample_settings(), min_rest_minutes: rest })
  staging = staging_of(4, [
    ([3], 0, 0),
    ([2], 600, 480),
    ([0, 2], 1300, 1100),
    ([0, 1, 2], 2600, 2300),
    ([0, 1, 2, 3], 3900, 3500),
  ])

  replay = StagingReplay.of(study, staging)
  expect (study.log.kilowatt_hours(replay.saved()) / 1000.0).to_fixed(1) == saved
  expect (replay.starts.sum(), study.tally(0, study.size()).starts) == (starts, 1406)
  expect replay.unpriced() * study.log.interval == unpriced
}
