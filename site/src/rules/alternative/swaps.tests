import ../../fixture { minute_at, study_of }
import ../settings { Outage }

test "swaps that meet are kept apart, and the costliest habit comes first" {
  // CH-2 alone is best, until it goes out for the last four readings.
  outage = Outage { chiller: 1, from: minute_at(20), to: minute_at(24) }
  study = study_of("ggggggggaaaaaaaa22222222", outages: [outage])
  expect find_swaps(study).map(swap => (swap.from, swap.to)) == [(8, 16), (16, 20), (20, 24)]

  habits =
    find_habits(study).map(habit => (habit.ran.members(), habit.instead.members(), habit.saved))
  expect habits == [([0, 1], [1], 4 * 70_000), ([0, 1], [0], 4 * 50_000), ([0], [1], 8 * 20_000)]
}
