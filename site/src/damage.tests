// From a damaged file's text to the starts that are shown.
//
// Each test draws what a plant really did and what went wrong with each row, and writes the file.
// What should be counted is worked out from the drawing alone, with none of the page's rules.
import test_tabs { css }
import ./browsing { look_at, open_text, settle }
import ./files/timestamp
import ./fixture { minute_at, study_of_csv }
import ./rules/settings { RunMinutes }

// What one chiller's instruments wrote. A dead meter writes zero, and a clipped one has only its
// first digit, as when a row is torn inside its last number.
type Fault = sound | no_flow | no_power | word | low_code | high_code | zeros | dead_meter | clipped

data Machine { is_running: Bool, fault: Fault }

type Damage =
  | intact
  | repeated
  | late
  | missing
  | bad_time
  // Between two copies of the row is one that has the first chiller doing the opposite.
  | contradicted
  // The row stops somewhere before its last cell.
  | torn(keep: u8)
  // So does this one, and it has lost its line ending too.
  | run_on(keep: u8)

// What follows a row's last cell, if it has one.
table Tail | text: Str {
  bare     | ""
  comma    | ","
  remark   | ",checked"
}

// The plant stays the same for one to three rows, of which only the first is damaged.
type Length = Int where 1 <= it <= 3
data Spell { machines: [Machine; 2], damage: Damage, tail: Tail, length: Length }
type Spells = List<Spell> where it.size <= 24

table Pace | minutes: Int {
  five     | 5
  seven    | 7
  fifteen  | 15
  hourly   | 60
}

data Style { pace: Pace, has_semicolons: Bool, has_crlf: Bool, is_newest_first: Bool }

data Entry { machines: [Machine; 2], damage: Damage, tail: Tail = :bare }

fn whole_entry(is_a_running: Bool, is_b_running: Bool) -> Entry {
  a = Machine { is_running: is_a_running, fault: :sound }
  Entry { machines: [a, Machine { ..a, is_running: is_b_running }], damage: :intact }
}

fn entries_of(spells: [Spell]) -> List<Entry> {
  spells.flat_map(spell => {
    whole = whole_entry(spell.machines[0].is_running, spell.machines[1].is_running)
    first = Entry { machines: spell.machines, damage: spell.damage, tail: spell.tail }
    [first] + List.filled(spell.length - 1, whole)
  })
}

// A log's rows have to be evenly spaced, so whole rows at both ends outnumber the damaged ones.
fn padded(spells: [Spell]) -> List<Entry> {
  stopped = List.filled(spells.size + 2, whole_entry(false, false))
  stopped + entries_of(spells) + stopped
}

fn cells_of(machine: Machine) -> Text {
  (flow, power) = if machine.is_running { ("30.5", "120.5") } else { ("0", "0.6") }
  match machine.fault {
    :sound => "{flow},12,7,{power}"
    :no_flow => ",12,7,{power}"
    :no_power => "{flow},12,7,"
    :word => "{flow},12,7,n/a"
    :low_code => "{flow},12,7,-999"
    :high_code => "{flow},12,7,9999"
    :zeros => "0,0,0,0"
    :dead_meter => "{flow},12,7,0"
    :clipped => "{flow},12,7,{power[..1]}"
  }
}

fn row_of(minute: Int, machines: [Machine]) -> Text {
  "{timestamp.write(minute)},22,{machines.map(cells_of).join(",")}"
}

fn tear(row: Str, keep: u8) -> Text {
  last_comma = row.bytes.find_last(',') else panic("a row has cells")
  row[..1 + Int(keep) % last_comma]
}

fn text_of(entry: Entry, minute: Int) -> Text {
  cells = row_of(minute, entry.machines)
  row = "{cells}{entry.tail.text}"
  opposite = Machine { is_running: not entry.machines[0].is_running, fault: :sound }
  match entry.damage {
    :intact => "{row}\n"
    :repeated => "{row}\n{row}\n"
    :late => "{row_of(minute + 2, entry.machines)}{entry.tail.text}\n"
    :missing => ""
    :bad_time => "{row.replace(":", "#")}\n"
    :contradicted => "{row}\n{row_of(minute, [opposite, entry.machines[1]])}\n{row}\n"
    :torn(keep) => "{tear(cells, keep)}\n"
    :run_on(keep) => tear(cells, keep)
  }
}

// The positions in the order that their rows are written.
fn written_order(entries: [Entry], style: Style) -> List<Int> {
  positions = List.filled_by(entries.size, at => at)
  if style.is_newest_first { positions.reversed() } else { positions }
}

fn file_of(entries: [Entry], style: Style) -> Text {
  var text =
    "Time,Condenser,A flow,A entering,A leaving,A power,B flow,B entering,B leaving,B power\n"
  for at in written_order(entries, style) {
    text.add(text_of(entries[at], minute_at(0) + at * style.pace.minutes))
  }

  if style.has_semicolons { text = text.replace(",", ";").replace(".", ",") }
  if style.has_crlf { text.replace("\n", "\r\n") } else { text }
}

// Each chiller as a picture, in which # is seen running, a dot is seen stopped and ? is unknown.
fn pictures_of(entries: [Entry], style: Style) -> List<Text> {
  var is_lost = List.filled(entries.size, false), is_run_into = false
  for at in written_order(entries, style) {
    is_lost[at] = match entries[at].damage {
      :intact | :late => is_run_into
      :repeated => false
      else => true
    }

    if entries[at].damage != :missing { is_run_into = entries[at].damage is :run_on(_) }
  }

  List.filled_by(2, chiller => {
    marks = List.filled_by(entries.size, at => {
      machine = entries[at].machines[chiller]
      match machine.fault {
        _ if is_lost[at] => "?"
        :sound | :no_flow => if machine.is_running { "#" } else { "." }
        :dead_meter | :clipped => if machine.is_running { "~" } else { "." }
        else => "?"
      }
    })

    settle_doubts(marks.join(""), style)
  })
}

// At a ~ the meter says stopped and the water says running. Water lags, so within a quarter of an
// hour of a plain stop nobody could tell that from a stopped chiller. Anywhere else it's unknown.
fn settle_doubts(marks: Str, style: Style) -> Text {
  var picture = Text(marks)
  for _ in 0..15 by style.pace.minutes { picture = picture.replace(".~", "..").replace("~.", "..") }
  picture.replace("~", "?")
}

// How many starts are from `from` until just before `to`, and how many of their runs were short.
fn counts_in(pictures: [Text], from: Int, to: Int, style: Style, least: Int) -> (Int, Int) {
  var starts = 0, short_runs = 0
  for picture in pictures {
    for at in max(from, 1)..to {
      if not picture[at - 1..].starts_with(".#") { continue }
      starts += 1
      (run, stop) = picture[at..].cut('.')
      if stop is not none and not run.has('?') and run.size * style.pace.minutes < least {
        short_runs += 1
      }
    }
  }

  (starts, short_runs)
}

test "a damaged file has just the starts that were seen, in any span" (
  spells: Spells,
  style: Style,
  least: RunMinutes,
) {
  entries = padded(spells)
  pictures = pictures_of(entries, style)
  study = study_of_csv(file_of(entries, style), min_run: least)
  expect study.size() == entries.size

  for at in 0..=entries.size {
    for (from, to) in [(0, at), (at, entries.size), (at / 2, at)] {
      tally = study.tally(from, to)
      expect (tally.starts, tally.short_runs) == counts_in(pictures, from, to, style, least)
    }
  }
}

test "however little of a file is left, it has no more starts than the plant made" (
  spells: Spells,
  style: Style,
) {
  entries = entries_of(spells.map(spell => Spell { ..spell, length: 1 }))
  study = study_of_csv(file_of(entries, style)) catch refusal {
    expect refusal.message.starts_with("It needs two")
      or refusal.message.starts_with("Its rows are")
    return
  }

  for chiller, duty in study.duties {
    really = entries.map(entry => if entry.machines[chiller].is_running { "#" } else { "." })
    expect duty.runs.size <= really.join("").split_text(".#").list().size - 1
  }
}

test "every count on the page is of the starts that were seen in a damaged file" (
  spells: Spells,
  style: Style,
) with test_tabs {
  set_time_limit(180s)
  entries = padded(spells)
  pictures = pictures_of(entries, style)
  (starts, short_runs) = counts_in(pictures, 0, entries.size, style, 30)
  tab = open_text(file_of(entries, style))
  expect tab.texts(css("#totals dd"))[4..] == ["{starts}", "{short_runs} ran under 30 min"]
  expect tab.has_text(css("#habits"), "to the log's {starts}.")

  tab.click("All")
  settle()
  expect tab.texts(css("#in-view"))[0]
    .ends_with("· {starts.with_noun("start")}, {short_runs} short")

  each_own = pictures.map(picture => counts_in([picture], 0, entries.size, style, 30))
  for chiller, (own, own_short) in each_own {
    marks = ["starts", "short-starts"].map(kind => {
      path = tab.attribute(css(".lane.chiller-{chiller} path.{kind}"), "d") else panic("it's drawn")
      path.bytes.count(letter => letter == 'M')
    })

    expect marks == [own, own_short]
  }

  look_at(tab, "Chillers")
  for chiller, (own, own_short) in each_own {
    expect tab.texts(css(".chiller-card.chiller-{chiller} dd"))[1..3] == ["{own}", "{own_short}"]
  }

  look_at(tab, "Starts")
  expect tab.texts(css("#starts h2")) == [starts.with_noun("start")]
}

test "a meter that drops out while the water goes on cooling is a gap, and no start" {
  // The second is a row that's torn inside its very last number.
  power = each("0", "1")
  study = study_of_csv("""
    Time,A flow,A entering,A leaving,A power
    2026-01-01 10:00,30,12,7,120
    2026-01-01 10:05,30,12,7,120
    2026-01-01 10:10,30,12,7,{power}
    2026-01-01 10:15,30,12,7,120
    """)

  tally = study.tally(0, 4)
  expect (tally.starts, tally.missing_minutes) == (0, 5)
}
