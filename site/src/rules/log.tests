import random
import ./grid { GridError }
import ./starts { find_starts, state_of }

// Each pair is a minute and one chiller's power in kilowatts.
fn log_of(pairs: [(Int, Int)]) -> Log {
  rows = pairs.map(((minute, kilowatts)) => Row {
    minute,
    readings: [Reading { power: kilowatts * 1000 }],
  })

  Log.from_rows(["A"], rows)
}

fn kilowatts_in(log: Log) -> List<Int?> {
  log.chillers[0].readings.map(reading => reading.power.map(watts => watts / 1000))
}

test "rows are put in order, and a missing one leaves a gap" {
  log = log_of([(125, 5), (100, 1), (105, 2), (110, 3), (120, 4)])
  expect (log.first_minute, log.interval) == (100, 5)
  expect kilowatts_in(log) == [1, 2, 3, none, 4, 5]
}

test "a row that's a little early or late goes to the nearest interval" {
  log = log_of([(3, 1), (20, 2), (35, 3), (51, 4), (65, 5), (80, 6), (95, 7)])
  expect (log.first_minute, log.interval) == (5, 15)
  expect kilowatts_in(log) == [1, 2, 3, 4, 5, 6, 7]
}

test "a logger that's more often early or late than on time keeps its interval" {
  minutes = [0, 14, 30, 44, 60, 75, 89, 105]
  expect log_of(minutes.map(minute => (minute, 1))).interval == 15
}

test "where half the steps are gaps, the interval is still the shorter step" {
  expect kilowatts_in(log_of([(0, 1), (5, 2), (15, 90)])) == [1, 2, none, 90]
}

test "where most of the steps are gaps, a start still isn't counted across one" {
  log = log_of([(0, 0), (5, 0), (10, 0), (15, 0), (25, 90), (40, 0), (50, 90), (70, 0), (85, 90)])
  states = log.chillers[0].readings.map(reading => state_of(reading, 10_000))
  expect (log.interval, find_starts(states)) == (5, [])
}

test "a repeated row counts once, and rows that disagree leave a gap" {
  log = log_of([(0, 1), (0, 1), (5, 2), (5, 90), (5, 2), (10, 3)])
  expect kilowatts_in(log) == [1, none, 3]
  expect log.conflicts == 1
}

test "a log needs two times, no more than an hour apart, and no more than it can hold" {
  expect log_of([]) fails GridError.too_few_rows
  expect log_of([(5, 1), (5, 1)]) fails GridError.too_few_rows
  expect log_of([(0, 1), (1440, 1)]) fails GridError.too_sparse(1440)
  expect log_of([(0, 1), (1, 1), (2, 1), (530_000, 1)]) fails GridError.too_long(0, 530_000)
}

test "energy and durations follow the interval" {
  log = log_of([(0, 1), (15, 1)])
  expect log.kilowatt_hours(400_000) == 100.0
  expect (log.readings_in(30), log.readings_in(31)) == (2, 3)
  expect (log.position_of(-1), log.position_of(29), log.minute_at(2)) == (-1, 1, 30)
}

type Entry = running | stopped | missing

test "the starts in a log are those between neighboring rows" (entries: List<Entry>) {
  // The stopped rows at the front settle the interval, however many of the rest are missing.
  all = List.filled(entries.size + 2, Entry.stopped) + entries
  var pairs = List<(Int, Int)>(), expected = List<Int>()
  for at, entry in all {
    if entry != :missing {
      pairs.push((at * 10, if entry == :running { 100 } else { 0 }))
    }

    if entry == :running and all[at - 1] == :stopped { expected.push(at) }
  }

  readings = log_of(pairs.reversed()).chillers[0].readings
  expect find_starts(readings.map(reading => state_of(reading, 10_000))) == expected
}

type Interval = Int where 1 <= it <= 60
type Percent = Int where 0 <= it <= 80

test "however many rows are lost at random, the rest keep their times" (
  interval: Interval,
  lost: Percent,
  seed: u8,
) {
  var rng = random.new(Int(seed))
  written = List.filled_by(20_000, at => {
    is_kept = at == 0 or at == 19_999 or rng.below(100) >= lost
    if is_kept { some(rng.below(100)) } else { none }
  })

  var pairs = List<(Int, Int)>()
  for at, kilowatts in written {
    if kilowatts is some(known) { pairs.push((at * interval, known)) }
  }

  log = log_of(pairs)
  expect log.interval == interval
  expect kilowatts_in(log) == written
}
