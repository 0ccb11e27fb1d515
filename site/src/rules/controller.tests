import ../fixture { june_outage, staging_of, staging_study, usual_staging }
import ./lineup { lineup_of }
import ./settings { Outage }

// Gives the stages, and then the chillers: a and b are each alone, 2 is both, and a dot is neither.
fn followed(picture: Str, staging: Staging, outages: List<Outage> = []) -> (Text, Text) {
  study = staging_study(picture, outages)
  steps = Controller.of(study).follow(staging, cues_of(study))
  stages = steps.map(step => "{step.stage}").join("")
  (stages, steps.map(step => [".", "a", "b", "2"][u8(step.lineup)]).join(""))
}

fn lead_only() -> Staging { staging_of(2, [([0], 0, 0)]) }

test "a stage holds in its deadband, and a chiller finishes its minimum run a stage lower" {
  expect followed(".lHaalHll.", usual_staging()) == ("0122212110", ".a222a22a.")
}

test "from a stopped plant it goes straight to the stage that the load calls for" {
  staging = staging_of(2, [([0], 0, 0), ([0, 1], 600, 500)])
  expect followed(".aa.", staging) == ("0220", ".22.")
}

test "a chiller finishes its minimum run though the plant has stopped" {
  expect followed(".a..a.", usual_staging()) == ("010010", ".aa.aa")
  expect followed("a..", usual_staging()) == ("100", "aa.")
}

test "another chiller stands in for one that's out, or would be before its minimum run was over" {
  picture = ".bbbbbbbbaaaaaaaa."
  expect followed(picture, usual_staging(), [june_outage(0, "06:45", "08:15")]).1
    == ".aabbbbbbaaaaaaaa."
  expect followed(picture, usual_staging(), [june_outage(0, "06:30", "08:15")]).1
    == ".bbbbbbbbaaaaaaaa."
}

test "through a gap the stage holds, and the time counts toward a minimum run" {
  expect followed(".ll?HH?aal.", usual_staging()) == ("01112222210", ".aaa22222a.")
  expect followed(".lH?l.", usual_staging()) == ("012210", ".a22a.")
}

test "a chiller that goes out in a gap stops there, and has to start afresh" {
  outage = june_outage(1, "07:00", "07:15")
  expect followed(".HH???Hll", usual_staging(), [outage]) == ("022222211", ".222aa22a")
}

test "a chiller that was added for the load runs on through a gap too" {
  expect followed(".HH?Ha.", lead_only()).1 == ".2222a."
}

test "chillers are added while the ratings fall short, if they're available" {
  expect followed(".aHHaa.", lead_only()) == ("0111110", ".a22aa.")
  expect followed(".aHHaa.", lead_only(), [june_outage(1, "06:45", "07:30")]).1 == ".aaaaa."
}

// There are four chillers of 700 kW.
fn chosen(wanted: List<Int>, barred: List<Int>, held: List<Int>, load: Int) -> List<Int> {
  controller = Controller { ratings: List.filled(4, 700_000), min_run: 2 }
  controller.lineup_for(lineup_of(wanted), lineup_of(barred), lineup_of(held), load).members()
}

// A stand-in is never one of the stage's own, and is chosen before those that are held are counted.
test chosen {
  [0, 1], [0], [], 1       => [1, 2]
  [2, 3], [2, 3], [], 1    => [0, 1]
  [1, 2], [0, 1, 3], [], 1 => [2]
  [1], [1], [3], 1         => [0, 3]
  [2], [], [3], 1_400_000  => [2, 3]
  [2], [0], [3], 1_400_001 => [1, 2, 3]
}
