// A morning at a plant of two chillers, small enough to work out by hand.
//
// Rows are 15 minutes apart, from 06:00 on Monday 2 March 2026. The load is 628.5 kW throughout,
// which A alone carries on 120 kW and both together on 80 + 90 kW. B was never seen alone.
import ./files/log_file { read_log }
import ./files/timestamp
import ./rules/curve { Capacity }
import ./rules/lineup { lineup_of }
import ./rules/settings { Outage, RestMinutes, Settings }
import ./rules/staging { Stage, Staging }
import ./rules/study { Study }

// An a is A alone, a 2 is both, a dot is neither, and ? is a missing row. A starts at 06:15, and B
// at 08:15, 10:45 and 11:15. The second and third of B's runs last 15 minutes. Both chillers are
// running after the gap, which is no start.
pub const morning = ".aaaaaaaa22222222aa2a2aa??2222.."

// Other pictures may have a b, which is B alone on 100 kW, or rows with blank cells. B's are all
// blank in an x, where A runs, and in a y, where it's stopped. An f is A alone with a blank flow,
// an s has that flow stuck at 999 L/s, and an h has A's power at 20 kW. An l is A alone at a
// light load of 314 kW, and an H is both at a heavy one of 1,047.5 kW. A B is B alone
// on only 90 kW, and a k is both at the light load. A z is A alone with its leaving water at zero.
pub fn csv_of(picture: Str) -> Text {
  var text = "Time,Condenser (C)"
  for name in ["A", "B"] {
    text.add(",{name} flow,{name} entering,{name} leaving,{name} power")
  }

  for at, mark in picture.bytes {
    cells = match mark {
      'a' => "30,12,7,120,0,15,15,0"
      'b' => "0,15,15,0,30,12,7,100"
      '2' => "15,12,7,80,15,12,7,90"
      '.' => "0,15,15,0,0,15,15,0"
      'x' => "30,12,7,120,,,,"
      'y' => "0,15,15,0,,,,"
      'f' => ",12,7,120,0,15,15,0"
      's' => "999,12,7,120,0,15,15,0"
      'h' => "30,12,7,20,0,15,15,0"
      'l' => "15,12,7,70,0,15,15,0"
      'B' => "0,15,15,0,30,12,7,90"
      'H' => "25,12,7,100,25,12,7,110"
      'k' => "7.5,12,7,50,7.5,12,7,55"
      'z' => "12.5,12,0,60,0,15,15,0"
      else => continue
    }

    text.add("\n{timestamp.write(minute_at(at))},22,{cells}")
  }

  text
}

// It has 2,828 kWh of cooling on 640 kWh of electricity, of which 100 are avoidable, and 2 starts.
pub const plain_day = ".aaaaaaaa22222222aa."

// The same rows as the engineer's own logger writes them, on 1 June and for CH-1 and CH-2.
pub fn june_csv(picture: Str) -> Text {
  csv_of(picture)
    .replace("2026-03-02", "2026-06-01")
    .replace(",A ", ",CH-1 ")
    .replace(",B ", ",CH-2 ")
}

pub fn minute_at(position: Int) -> Int {
  (timestamp.parse("2026-03-02 06:00") else panic("that's a time")).minute + position * 15
}

pub fn study_of(picture: Str, outages: List<Outage> = []) -> Study {
  loaded = read_log(csv_of(picture)) catch refusal { panic("{refusal.message}") }
  Study.of(loaded.log, Settings { capacities: [800_000, 800_000], outages })
}

// In the logs for staging tables, CH-2 alone draws 160 kW, and so is the worse of the two.
pub fn staging_csv(picture: Str) -> Text { june_csv(picture).replace("30,12,7,100", "30,12,7,160") }

pub fn staging_study(picture: Str, outages: List<Outage> = [], rest: RestMinutes = 0) -> Study {
  rated_study(staging_csv(picture), outages, rest)
}

// Every rating is 700 kW.
pub fn rated_study(text: Str, outages: List<Outage>, rest: RestMinutes) -> Study {
  loaded = read_log(text) catch refusal { panic("{refusal.message}") }
  capacities = loaded.log.chillers.map(_ => Capacity(700_000))
  Study.of(loaded.log, Settings { capacities, outages, min_rest_minutes: rest })
}

// The same log, with a CH-3 that's stopped throughout.
pub fn with_third_chiller(text: Str) -> Text {
  lines = text.lines()
  rows = lines[1..].map(row => "{row},0,15,15,0").join("\n")
  "{lines[0]},CH-3 flow,CH-3 entering,CH-3 leaving,CH-3 power\n{rows}"
}

pub fn june_outage(chiller: Int, from: Str, to: Str) -> Outage {
  minutes =
    [from, to].map(clock => timestamp.parse("2026-06-01 {clock}")?.minute else panic("a time"))
  Outage { chiller, from: minutes[0], to: minutes[1] }
}

// Each stage is given by its chillers, its up and its down.
pub fn staging_of(chiller_count: Int, stages: [(List<Int>, Int, Int)]) -> Staging {
  listed = stages.map(((chillers, up, down)) => Stage { chillers: lineup_of(chillers), up, down })
  Staging.of(listed, chiller_count) catch _ { panic("that's a good table") }
}

// It calls for both chillers at a load that either could carry.
pub fn early_staging(chiller_count: Int = 2) -> Staging {
  staging_of(chiller_count, [([0], 0, 0), ([0, 1], 600, 500)])
}

pub fn usual_staging() -> Staging { staging_of(2, [([0], 0, 0), ([0, 1], 650, 550)]) }
