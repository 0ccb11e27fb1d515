// Finds the even times that a logger was keeping to, from the times of its rows. This is only
// tested. Laying the rows out on those times is in log.stet, and is proved.

pub const longest_interval = 60

// This is enough for a leap year of readings a minute apart.
pub const most_readings = 530_000

// A logger that drifts may take this many seconds more or less than its interval.
const most_drift = 5

// There are `size` times, which are `interval` minutes apart.
pub data Grid { first_minute: Int, interval: Int, size: Int }

pub type GridError =
  | too_few_rows
  | too_sparse(minutes: Int)
  | not_whole_minutes(seconds: Int)
  | too_long(first: Int, last: Int)

// The rows' times are in seconds since 1970, in any order.
pub fn Grid.of(row_seconds: [Int]) -> Grid {
  seconds = row_seconds.sorted()
  minutes = seconds.map(second => divide_to_nearest(second, 60))
  interval = find_interval(lapses_between(seconds, minutes))

  phase = usual_phase(minutes, interval)
  (earliest, latest) = (minutes[0], minutes[minutes.size - 1])
  first_minute = phase + divide_to_nearest(earliest - phase, interval) * interval
  size = divide_to_nearest(latest - first_minute, interval) + 1
  if size > most_readings { fail GridError.too_long(earliest, latest) }
  Grid { first_minute, interval, size }
}

// The time from one row to the next, as they're written and with each at its nearest minute.
data Lapse { seconds: Int, minutes: Int }

// A time that's repeated makes no lapse.
fn lapses_between(seconds: [Int], minutes: [Int]) -> List<Lapse> {
  var lapses = List<Lapse>()
  for at in 1..seconds.size {
    lapse = Lapse { seconds: seconds[at] - seconds[at - 1], minutes: minutes[at] - minutes[at - 1] }
    if lapse.seconds > 0 { lapses.push(lapse) }
  }

  lapses
}

// A gap is half as long again as the usual lapse, which is given in the same unit.
fn is_gap(length: Int, usual: Int) -> Bool { 2 * length >= 3 * usual }

fn find_interval(lapses: [Lapse]) -> Int {
  interval = usual_minutes(lapses) else {
    // Every row is at the same minute, so none follows a gap. If they're seconds apart, that says
    // more than that there are too few.
    refuse_odd_spacing(lapses.map(lapse => lapse.seconds))
    fail GridError.too_few_rows
  }

  if interval > longest_interval { fail GridError.too_sparse(interval) }
  refuse_odd_spacing(lapses.filter_map(lapse => {
    is_left_out = is_gap(lapse.minutes, interval) and is_gap(lapse.seconds, interval * 60)
    if is_left_out { none } else { lapse.seconds }
  }))

  interval
}

// The median, which a logger that's sometimes late won't move. Gaps may be most of the lapses, so
// it leaves out those that are gaps beside the commonest.
fn usual_minutes(lapses: [Lapse]) -> Int? {
  var lengths = lapses.map(lapse => lapse.minutes)
  lengths.retain(length => length > 0)
  lengths.sort()
  commonest = (try lengths.chunks_by(length => length).max_by(same => same.size))[0]
  lengths.retain(length => not is_gap(length, commonest))
  lengths[(lengths.size - 1) / 2]
}

// A logger that wanders may seldom take whole minutes, and a few late rows may move the mean, so
// both the mean and the median of these lapses have to be off.
fn refuse_odd_spacing(seconds: [Int]) {
  if seconds.is_empty() or is_near_whole_minutes(seconds.sum(), seconds.size) { return }
  median = median_by_time(seconds)
  if not is_near_whole_minutes(median, 1) { fail GridError.not_whole_minutes(median) }
}

// It goes by time and not by count, so that a burst of rows doesn't set it.
fn median_by_time(lengths: [Int]) -> Int {
  total = lengths.sum()
  var covered = 0
  for length in lengths.sorted() {
    covered += length
    if 2 * covered >= total { return length }
  }

  panic("the lengths add up to their total")
}

// Whether lapses that take this many seconds in all average close to one or more whole minutes.
fn is_near_whole_minutes(seconds: Int, count: Int) -> Bool {
  minutes = max(1, divide_to_nearest(seconds, count * 60))
  (seconds - minutes * count * 60).abs() <= most_drift * count
}

// A logger may write at five past and twenty past, and not on the quarter hour.
fn usual_phase(minutes: [Int], interval: Int) -> Int {
  var counts = List.filled(interval, 0)
  for minute in minutes { counts[minute.floor_mod(interval)] += 1 }
  counts.find_max_by(count => count) else panic("an interval is at least a minute")
}

// A half is rounded up.
pub fn divide_to_nearest(number: Int, divisor: Int) -> Int {
  (number + divisor / 2).floor_div(divisor)
}
