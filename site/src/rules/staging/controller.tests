import ../../fixture {
  csv_of, early_staging, lead_only, outage_of, staging_of, study_of, study_of_csv, usual_staging,
}
import ../lineup { lineup_of }
import ../settings { Outage, RestMinutes }

// Gives the stages, and then the chillers: a, b and c are each alone, 2 is a and b, a dot is
// nobody, and + is any other combination.
fn followed_in(study: Study, staging: Staging) -> (Text, Text) {
  decisions = Controller.of(study).follow(staging, cues_of(study))
  stages = decisions.map(decision => "{decision.stage}").join("")
  (
    stages,
    decisions
      .map(decision => [".", "a", "b", "2", "c", "+", "+", "+"][u8(decision.lineup)])
      .join(""),
  )
}

fn followed(
  picture: Str,
  staging: Staging,
  outages: List<Outage> = [],
  rest: RestMinutes = 0,
) -> (Text, Text) {
  followed_in(study_of(picture, outages, rest: rest), staging)
}

fn followed_by_three(
  picture: Str,
  staging: Staging,
  outages: List<Outage> = [],
  rest: RestMinutes = 0,
) -> (Text, Text) {
  followed_in(study_of_csv(csv_of(picture, chillers: 3), outages: outages, rest: rest), staging)
}

test "a stage holds in its deadband, and a chiller finishes its minimum run a stage lower" {
  expect followed(".lHaalHll.", usual_staging()) == ("0122212110", ".a222a22a.")
}

test "from a stopped plant it goes straight to the stage that the load calls for" {
  staging = staging_of(2, [([0], 0, 0), ([0, 1], 600, 500)])
  expect followed(".aa.", staging) == ("0220", ".22.")
}

test "a chiller finishes its minimum run though the plant has stopped" {
  expect followed(".a..a.", usual_staging()) == ("010010", ".aa.aa")
  expect followed("a..", usual_staging()) == ("100", "aa.")
}

test "another chiller stands in for one that's out, or would be before its minimum run was over" {
  picture = ".bbbbbbbbaaaaaaaa."
  expect followed(picture, usual_staging(), [outage_of(0, "06:45", "08:15")]).1
    == ".aabbbbbbaaaaaaaa."
  expect followed(picture, usual_staging(), [outage_of(0, "06:30", "08:15")]).1
    == ".bbbbbbbbaaaaaaaa."
}

test "through a gap the stage holds, and the time counts toward a minimum run" {
  expect followed(".ll?HH?aal.", usual_staging()) == ("01112222210", ".aaa22222a.")
  expect followed(".lH?l.", usual_staging()) == ("012210", ".a22a.")
}

test "a chiller that goes out in a gap stops there, and has to start afresh" {
  outage = outage_of(1, "07:00", "07:15")
  expect followed(".HH???Hll", usual_staging(), [outage]) == ("022222211", ".222aa22a")
}

test "a chiller that was added for the load runs on through a gap too" {
  expect followed(".HH?Ha.", lead_only()).1 == ".2222a."
}

test "chillers are added while the ratings fall short, if they're available" {
  expect followed(".aHHaa.", lead_only()) == ("0111110", ".a22aa.")
  expect followed(".aHHaa.", lead_only(), [outage_of(1, "06:45", "07:30")]).1 == ".aaaaa."
}

test "a rest is rounded up to whole readings, and the stages go by the load all the same" {
  (rest, chillers) =
    each((0, ".a22a222a."), (15, ".a22a222a."), (16, ".a22aa22a."), (30, ".a22aa22a."))
  expect followed(".laalaaal.", early_staging(), rest: rest) == ("0122122210", chillers)
}

test "a stand-in for a resting chiller finishes its minimum run, beside the stage's own" {
  expect followed(".bbbbbbbb.aaaaaaaa.", lead_only(), rest: 30).1 == ".aaaaaaaa.b2aaaaaa."
}

test "a chiller that was already running stands in for a resting one, before an idle one does" {
  staging = staging_of(3, [([1], 0, 0), ([2], 600, 500)])
  expect followed_by_three(".llaallll.", staging) == ("0112211110", ".bbccbbbb.")
  expect followed_by_three(".llaallll.", staging, rest: 60) == ("0112211110", ".bbccccbb.")
}

test "time in a gap counts toward a rest" {
  expect followed(".laal?aaal.", early_staging(), rest: 30).1 == ".a22aa222a."
  expect followed(".laal?aaal.", early_staging(), rest: 45).1 == ".a22aaa22a."
}

test "a stop for an outage begins a rest, even in a gap, and the outage counts toward it" {
  outage = outage_of(0, "06:45", "07:00")
  expect followed(".aaaaaaaa.", lead_only(), [outage], rest: 60).1 == ".aabbbbaa."
  expect followed(".aa?aaaaa.", lead_only(), [outage], rest: 60).1 == ".aa.bbbaa."
}

test "a resting chiller doesn't stand in for one that's out" {
  outage = outage_of(0, "07:00", "07:45")
  expect followed_by_three(".aallll.", early_staging(3), [outage]).1 == ".22abbb."
  expect followed_by_three(".aallll.", early_staging(3), [outage], rest: 60).1 == ".22accc."
}

test "neither the log's stops nor its beginning begin a rest" {
  expect followed("aabbaa", lead_only(), rest: 480).1 == "aaaaaa"
  expect followed("llaa", early_staging(), rest: 480).1 == "aa22"
}

test "a rest is cut short where the load can't be met otherwise" {
  expect followed(".HHlHHl.", usual_staging(), rest: 480).1 == ".22a22a."
  expect followed(".22.ll.", early_staging(), rest: 480).1 == ".22.aa."
  expect followed_by_three(".HHlHHl.", early_staging(3), rest: 480).1 == ".22a++a."
}

test "a rest that was cut short is over, and the next stop begins a whole one" {
  expect followed(".aalHaaalaaaaa.", early_staging(), rest: 60).1 == ".22a2222aaaa22."
}

// There are four chillers of 700 kW.
fn chosen(wanted: List<Int>, barred: List<Int>, held: List<Int>, load: Int) -> List<Int> {
  controller = Controller { ratings: List.filled(4, 700_000), min_run: 2, min_rest: 0 }
  past = Past { ..no_past, held: lineup_of(held) }
  controller.lineup_for(lineup_of(wanted), lineup_of(barred), past, load).members()
}

// A stand-in is never one of the stage's own, and is chosen before those that are held are counted.
test chosen {
  [0, 1], [0], [], 1       => [1, 2]
  [2, 3], [2, 3], [], 1    => [0, 1]
  [1, 2], [0, 1, 3], [], 1 => [2]
  [1], [1], [3], 1         => [0, 3]
  [2], [], [3], 1_400_000  => [2, 3]
  [2], [0], [3], 1_400_001 => [1, 2, 3]
}

// The ratings are 300, 700, 700 and 700 kW, and the load is in kilowatts.
fn chosen_resting(
  wanted: List<Int>,
  barred: List<Int>,
  resting: List<Int>,
  ran: List<Int>,
  load: Int,
) -> List<Int> {
  controller = Controller { ratings: [300_000, 700_000, 700_000, 700_000], min_run: 1, min_rest: 2 }
  past = Past { ran: lineup_of(ran), held: nobody, resting: lineup_of(resting) }
  controller.lineup_for(lineup_of(wanted), lineup_of(barred), past, load * 1000).members()
}

// One that's unavailable gets the first spare, even if it's also resting, and one that's only
// resting gets the first that ran. The load takes those that are rested first, and then cuts no
// more rests than it needs.
test chosen_resting {
  [1], [1], [1], [3], 1         => [0]
  [1], [], [1], [2, 3], 1       => [2]
  [1], [2], [1], [2], 1         => [0]
  [2, 3], [3], [2], [0], 1      => [0, 1]
  [2], [], [1], [], 1500        => [0, 2, 3]
  [3], [], [0, 1, 2], [], 700   => [3]
  [3], [], [0, 1, 2], [], 1000  => [0, 3]
  [3], [], [0, 1, 2], [], 1001  => [1, 3]
  [3], [1], [0, 1, 2], [], 9000 => [0, 2, 3]
}
