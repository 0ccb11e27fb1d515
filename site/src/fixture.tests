// The tests' plant, which is small enough to work out by hand.
//
// A log is written as a picture, with a mark for each row and a ? for one that's missing. Rows are
// 15 minutes apart from 06:00 on Monday 1 June 2026, and the condenser is at 22 °C.
import ./files/log_file { read_log }
import ./files/timestamp
import ./rules/curve { Capacity }
import ./rules/lineup { lineup_of }
import ./rules/settings { Outage, RestMinutes, RunMinutes, Settings }
import ./rules/staging/stages { Stage, Staging }
import ./rules/study { Study }

// A chiller's cells are its flow, its entering and leaving temperatures, and its power.
const off = "0,15,15,0"
const blank = ",,,"

// The load is 628.5 kW wherever a chiller runs, unless it's light (314 kW) or heavy (1,047.5 kW).
table Mark          | letter: Str | first: Str     | second: Str   | third: Str {
  all_stopped       | "."         | off            | off           | off
  first_alone       | "a"         | "30,12,7,120"  | off           | off
  second_alone      | "b"         | off            | "30,12,7,160" | off
  second_better     | "g"         | off            | "30,12,7,100" | off
  second_best       | "B"         | off            | "30,12,7,90"  | off
  both              | "2"         | "15,12,7,80"   | "15,12,7,90"  | off
  both_better       | "e"         | "15,12,7,50"   | "15,12,7,55"  | off
  all_three         | "3"         | "10,12,7,60"   | "10,12,7,60"  | "10,12,7,60"
  first_light       | "l"         | "15,12,7,70"   | off           | off
  both_light        | "k"         | "7.5,12,7,50"  | "7.5,12,7,55" | off
  both_heavy        | "H"         | "25,12,7,100"  | "25,12,7,110" | off
  second_blank      | "x"         | "30,12,7,120"  | blank         | off
  stopped_and_blank | "y"         | off            | blank         | off
  blank_flow        | "f"         | ",12,7,120"    | off           | off
  stuck_flow        | "s"         | "999,12,7,120" | off           | off
  faulty_power      | "h"         | "30,12,7,20"   | off           | off
  leaving_at_zero   | "z"         | "12.5,12,0,60" | off           | off
}

// CH-1 starts at 06:15, and CH-2 at 08:15, 10:45 and 11:15. The second and third of CH-2's runs
// last 15 minutes, and it's never seen alone. Both are running after the gap, which is no start.
pub const morning = ".aaaaaaaa22222222aa2a2aa??2222.."

// It has 2,828 kWh of cooling on 640 kWh of electricity, of which 100 are avoidable, and 2 starts.
pub const plain_day = ".aaaaaaaa22222222aa."

pub fn csv_of(picture: Str, chillers: Int = 2) -> Text {
  csv_with_times(picture, at => timestamp.write(minute_at(at)), chillers: chillers)
}

// Each row's time is written as `time_at` gives it, from the row's place in the picture.
pub fn csv_with_times(picture: Str, time_at: fn(Int) -> Text, chillers: Int = 2) -> Text {
  var text = "Time,Condenser (C)"
  for n in 1..=chillers {
    text.add(",CH-{n} flow,CH-{n} entering,CH-{n} leaving,CH-{n} power")
  }

  for at, letter in picture.bytes {
    if letter == '?' { continue }
    mark = Mark.all.first_where(each => each.letter[0] == letter) else panic("that's no mark")
    cells = [mark.first, mark.second, mark.third]
    text.add("\n{time_at(at)},22,{cells[..chillers].join(",")}")
  }

  text
}

pub fn minute_at(position: Int) -> Int {
  (timestamp.parse("2026-06-01 06:00") else panic("that's a time")).minute + position * 15
}

pub fn study_of(picture: Str, outages: List<Outage> = [], rest: RestMinutes = 0) -> Study {
  study_of_csv(csv_of(picture), outages: outages, rest: rest) catch refusal {
    panic("{refusal.message}")
  }
}

// Every rating is 700 kW.
pub fn study_of_csv(
  text: Str,
  outages: List<Outage> = [],
  rest: RestMinutes = 0,
  min_run: RunMinutes = 30,
) -> Study {
  log = read_log(text).log
  capacities = log.chillers.map(_ => Capacity(700_000))
  Study.of(log, Settings { capacities, outages, min_run_minutes: min_run, min_rest_minutes: rest })
}

pub fn outage_of(chiller: Int, from: Str, to: Str) -> Outage {
  minutes =
    [from, to].map(clock => timestamp.parse("2026-06-01 {clock}")?.minute else panic("a time"))
  Outage { chiller, from: minutes[0], to: minutes[1] }
}

// Each stage is given by its chillers, its up and its down.
pub fn staging_of(chiller_count: Int, stages: [(List<Int>, Int, Int)]) -> Staging {
  listed = stages.map(((chillers, up, down)) => Stage { chillers: lineup_of(chillers), up, down })
  Staging.of(listed, chiller_count) catch _ { panic("that's a good table") }
}

pub fn lead_only() -> Staging { staging_of(2, [([0], 0, 0)]) }

// It calls for both chillers at a load that either could carry.
pub fn early_staging(chiller_count: Int = 2) -> Staging {
  staging_of(chiller_count, [([0], 0, 0), ([0, 1], 600, 500)])
}

pub fn usual_staging() -> Staging { staging_of(2, [([0], 0, 0), ([0, 1], 650, 550)]) }
