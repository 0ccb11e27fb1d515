import ../rules/reading { Reading }

const headings = "Time,Condenser,A flow,A entering,A leaving,A power"

fn powers_in(loaded: Loaded) -> List<Int?> {
  loaded.log.chillers[0].readings.map(reading => reading.power.map(watts => watts / 1000))
}

fn notes_in(loaded: Loaded) -> List<Text> { loaded.notes.map(note => note.text()) }

fn refusal_of(text: Str) -> Text {
  _ = read_log(text) catch refusal { return refusal.message }
  "accepted"
}

test "a file's figures become cooling and power" {
  loaded = read_log("""
    {headings}
    1970-01-01 10:00,24.5,50,12,7,180
    1970-01-01 10:15,,0,12,12,n/a
    """)

  expect (loaded.log.first_minute, loaded.log.interval) == (600, 15)
  expect loaded.log.condenser == [24.5, none]
  expect loaded.log.chillers[0].readings
    == [Reading { power: 180_000, cooling: 1_047_500 }, Reading { cooling: 0 }]
  expect loaded.notes.is_empty()
}

test "semicolons, decimal commas and other units are read" {
  loaded = read_log("""
    Zeit;A flow (m3/h);A return (F);A supply (F);A power (W);Remark
    2026-01-01 10:00;180,0;53,6;44,6;180500,0;
    2026-01-01 10:05;180,0;53,6;44,6;180500,0;checked
    """)

  expect loaded.log.chillers[0].readings[1] == Reading { power: 180_500, cooling: 1_047_500 }
  expect notes_in(loaded) == [
    "With no condenser temperature, efficiency is compared across all weathers.",
    "Ignored these columns: Remark.",
  ]
}

test "a mark between thousands isn't a decimal mark" {
  loaded = read_log("""
    {headings.replace(",", ";")}
    2026-01-01 10:00;22,5;300;12,1;7;990
    2026-01-01 10:05;22,5;300;12,1;7;1.050
    2026-01-01 10:10;22,5;300;12,1;7;1.060,5
    """)

  expect powers_in(loaded) == [990, 1050, 1060]
}

type Watts = Int where 0 <= it <= 9_000_000
type Decimals = Int where 0 <= it <= 3
data Writing { has_decimal_commas: Bool, marks_thousands: Bool, decimals: Decimals }

fn Writing.cell(self, watts: Int) -> Text {
  whole = if @marks_thousands { (watts / 1000).with_commas() } else { "{watts / 1000}" }
  (point, comma) = if @has_decimal_commas { (",", ".") } else { (".", ",") }
  fraction = if @decimals == 0 { "" } else { "{point}{(watts % 1000).zero_pad(3)[..@decimals]}" }
  "\"{whole.replace(",", comma)}{fraction}\""
}

test "a figure reads back the same, however its decimals and thousands are marked" (
  drawn: List<Watts>,
  writing: Writing,
) {
  separator = each(",", ";", "\t", "|")
  step = 10.pow(3 - writing.decimals)
  powers = (drawn + [1_250, 1_250_000]).map(watts => watts / step * step)
  entering = Writing { ..writing, decimals: 1 }.cell(12_100)
  var text = headings.replace(",", separator)
  for at, watts in powers {
    cells = [timestamp.write(at * 5), "22", "300", entering, "7", writing.cell(watts)]
    text.add("\n{cells.join(separator)}")
  }

  expect read_log(text).log.chillers[0].readings.map(reading => reading.power else -1) == powers
}

type Tenths = Int where -300 <= it <= 450

test "water at freezing or below reads as a blank does, on either scale" (
  entering: Tenths,
  leaving: Tenths,
) {
  (unit, freezing) = each(("°C", 0), ("°F", 320))
  drawn = [(entering, leaving), (entering, freezing), (freezing, leaving)]

  // Two zeros, on either scale, are a dropout, which loses the power too.
  written = drawn.filter(
    ((one, other)) => not [one, other].all(tenths => tenths == 0 or tenths == freezing)
  )

  var as_logged = headings.replace("ing,", "ing ({unit}),"), blanked = copy as_logged
  for at, (one, other) in written + [(400, 350), (400, 350)] {
    cells = [one, other].map(tenths => (F64(tenths) / 10.0).to_fixed(1))
    blanks =
      List.filled_by(2, side => if [one, other][side] <= freezing { Text("") } else { cells[side] })
    as_logged.add("\n{timestamp.write(at * 5)},22,30,{cells.join(",")},120")
    blanked.add("\n{timestamp.write(at * 5)},22,30,{blanks.join(",")},120")
  }

  loaded = read_log(as_logged)
  expect loaded == read_log(blanked) and powers_in(loaded).all(power => power == 120)
}

test "rows that are broken or that disagree become gaps, with a note" {
  loaded = read_log("""
    {headings}
    2026-01-01 10:00,20,50,12,7,100
    2026-01-01 10:05,20,50,12,7,110
    2026-01-01 10:10,20,50,12,7,120
    2026-01-01 10:10,20,50,12,7,0
    2026-01-01 10:15,20,50,1
    soon,20,50,12,7,140
    2026-01-01 10:25,20,50,12,7,150
    """)

  expect powers_in(loaded) == [100, 110, none, none, none, 150]
  expect notes_in(loaded) == [
    "Skipped 2 rows with an unreadable time or too few cells, first at line 6.",
    "Left a gap at 1 time with rows that disagree.",
  ]
}

test "a torn row that runs into the next is a gap, and not a stop" {
  // The cells are out of step, so the power's column holds a temperature of 7.
  last_power = each("140", "")
  loaded = read_log("""
    {headings}
    2026-01-01 10:00,20,50,12,7,100
    2026-01-01 10:05,20,50,12,7,110
    2026-01-01 10:10,20,50,12,7,120
    2026-01-01 10:15,22026-01-01 10:20,20,50,12,7,{last_power}
    2026-01-01 10:25,20,50,12,7,150
    """)

  expect powers_in(loaded) == [100, 110, 120, none, none, 150]
  expect notes_in(loaded) == ["Skipped 1 row with too many cells, first at line 5."]
}

test "two torn rows aren't read as one, even if their cells add up" {
  run_together = each(
    "22026-01-01 10:20,20,50,12,7",
    "20,52026-01-01 10:20,20,50,1",
    "20,50,2026-01-01 10:20,20,5",
    "20,50,12,72026-01-01 10:20,2",
    "20,50,12,7,12026-01-01 10:20",
  )

  loaded = read_log("""
    {headings}
    2026-01-01 10:00,20,50,12,7,100
    2026-01-01 10:05,20,50,12,7,110
    2026-01-01 10:10,20,Error: no reply from it,12,7,120
    2026-01-01 10:15,{run_together}
    2026-01-01 10:25,20,50,12,7,150
    """)

  expect powers_in(loaded) == [100, 110, 120, none, none, 150]
  expect notes_in(loaded)
    == ["Skipped 1 row with an unreadable time or too few cells, first at line 5."]
}

test "a row that runs into one with a garbled time isn't read, even if most rows are as long" {
  loaded = read_log("""
    {headings}
    2026-01-01 10:00,20,50,12,7,100
    2026-01-01 10:05,20,50,12,7,110
    2026-01-01 10:10,22026-01-01 10#15,20,50,12,7,130
    2026-01-01 10:20,22026-01-01 10:25,20,50,12,7,150
    2026-01-01 10:30,22026-01-01 10:35,20,50,12,7,170
    """)

  expect powers_in(loaded) == [100, 110]
}

test "rows may have more cells than the headings, if most of them do" {
  extra = each(",", ",ok")
  loaded = read_log("""
    {headings}
    2026-01-01 10:00,20,50,5,12,7,100{extra}
    2026-01-01 10:05,20,50,12,7,110{extra}
    2026-01-01 10:10,20,50,12,7,120
    2026-01-01 10:15,20,50,12,7,130{extra}
    """)

  expect powers_in(loaded) == [110, 120, 130]
  expect notes_in(loaded) == ["Skipped 1 row with too many cells, first at line 2."]
}

// What a logger or a person may leave past the last heading.
table Harmless | text: Str {
  blank        | ""
  spaces       | "  "
  word         | "checked"
  with_figure  | "filter 2 changed"
  with_date    | "serviced on 2026-01-01"
  with_clock   | "seen at 10:30"
  quoted       | "\"noisy; see log, page 2\""
  foreign      | "geprüft – alles in Ordnung"
}

// A column that the page ignores, and what's in it.
table Aside    | heading: Str | text: Str {
  status       | "Status"     | "OK"
  unused       | "Remark"     | ""
  second_clock | "Logged"     | "2026-01-01 09:00"
}

type Place = Int where 1 <= it <= 6

// The headings, and then the rows, which are five minutes apart.
fn cells_with(aside: Aside, place: Place, rows: Int) -> List<List<Text>> {
  var first = headings.split(',').list().map(heading => Text(heading))
  first.insert(place, aside.heading)
  [first] + List.filled_by(rows, at => {
    var cells: List<Text> = [timestamp.write(at * 5), "20", "50", "12", "7", "{100 + at}"]
    cells.insert(place, aside.text)
    cells
  })
}

test "blanks and words past the last heading change nothing, on however many rows" (
  tails: List<List<Harmless>>,
  aside: Aside,
  place: Place,
) {
  separator = each(",", ";", "\t")
  var lines = cells_with(aside, place, tails.size + 2)
  bare = read_log(lines.map(cells => cells.join(separator)).join("\n"))
  for at, tail in tails { lines[at + 1].extend(tail.map(cell => Text(cell.text))) }
  expect read_log(lines.map(cells => cells.join(separator)).join("\n")) == bare
}

test "a number or a time past the last heading loses its row, whatever is beside it" (
  before: List<Harmless>,
  after: List<Harmless>,
) {
  harmful =
    each("5", " -0.5 ", "1,5", "1.250,5", "1,250.5", "1970-01-01 00:10", "at 1970/01/01T0:10 or so")
  var lines = cells_with(:status, 1, 5)
  lines[2].extend(
    before.map(cell => Text(cell.text)) + [Text(harmful)] + after.map(cell => Text(cell.text))
  )
  loaded = read_log(lines.map(cells => cells.join(";")).join("\n"))
  expect powers_in(loaded) == [100, none, 102, 103, 104]
  expect notes_in(loaded)[0] == "Skipped 1 row with too many cells, first at line 3."
}

test "two rows that run together are lost, even if just blanks and words stick out" (
  aside: Aside,
  place: Place,
  tail: List<Harmless>,
) {
  var lines = cells_with(aside, place, 7).map(cells => cells.join(","))
  (torn, next) = (lines.remove(3), lines.remove(3))
  (_, some(figures)) = next.cut(',') else panic("a row has cells")
  time = each("1970-01-01 00:15", "1970-01-01 0:15", "1970-01-01T00:15:00")
  last_cells = each(figures, figures.replace("103", ""), ",".repeat(5))
  runaway = "{time},{last_cells}{tail.map(cell => ",{cell.text}").join("")}"

  // The tear is anywhere up to the first digit of the power.
  for keep in 1..=torn.cut_text(",102").0.size + 2 {
    text = (lines[..3].list() + ["{torn[..keep]}{runaway}"] + lines[3..].list()).join("\n")
    expect powers_in(read_log(text)) == [100, 101, none, none, 104, 105, 106]
  }
}

test "torn rows don't make decimal commas look like separators" {
  loaded = read_log("""
    {headings.replace(",", ";")}
    2
    2026-01-01 10:05;20;50;12;7;110,5
    2026-01-01 10:10;2026-01-01 10:15;20;50;12;7;130,5
    2026-01-01 10:20;20;50;12;7;140,5
    """)

  expect powers_in(loaded) == [110, 140]
}

test "a heading row is found wherever its cells are, even after a row that has lost its ending" {
  later = each(
    "A flow,A entering,A leaving,A power",
    "2026-01-01 10:10,Condenser,A_power,A_flow,A_entering,A_leaving",
    "2026-01-01 10:10,20,50,12,7,120{headings}",
  )

  rows = "2026-01-01 10:00,20,50,12,7,100\n2026-01-01 10:05,20,50,12,7,110"
  expect refusal_of("{headings}\n{rows}\n{later}").starts_with("The headings at line 4 differ")
}

test "remarks that name fewer than four of one chiller's columns aren't a heading row" {
  loaded = read_log("""
    {headings}
    2026-01-01 10:00,20,50,12,7,100,A flow low,A return high,A supply high,B power off
    2026-01-01 10:05,20,50,12,7,110
    """)

  expect powers_in(loaded) == [100, 110]
}

test "under a heading row that adds a column, a row may leave it out, but not run into the next" {
  first = headings.replace("Condenser", "Status")
  loaded = read_log("""
    {first}
    2026-01-01 10:00,OK,50,12,7,100
    {first},Humidity
    2026-01-01 10:05,OK,50,12,7,110
    2026-01-01 10:10,OK,50,12,7,120,55
    2026-01-01 10:15,O2026-01-01 10:20,OK,50,12,7,140
    2026-01-01 10:25,OK,50,12,7,150
    """)

  expect powers_in(loaded) == [100, 110, 120, none, none, 150]
}

test "a heading may be on two lines" {
  loaded = read_log("""
    Time;"A flow \n(L/s)";A entering;A leaving;A power
    2026-01-01 10:00;50;12;7;100,5
    2026-01-01 10:05;50;12;7;110,5
    """)

  expect powers_in(loaded) == [100, 110]
}

test "times with offsets run straight through a change of the clocks" {
  loaded = read_log("""
    {headings}
    2026-10-25T02:00+02:00,20,50,12,7,100
    2026-10-25T02:30+02:00,20,50,12,7,110
    2026-10-25T02:00+01:00,20,50,12,7,120
    """)

  expect powers_in(loaded) == [100, 110, 120]
  expect timestamp.write(loaded.log.minute_at(2)) == "2026-10-25 03:00"
}

table Zone     | minutes: Int | written: Str | named: Str {
  zulu         | 0            | "Z"          | "UTC+00:00"
  london       | 0            | "+00:00"     | "UTC+00:00"
  paris        | 60           | "+01:00"     | "UTC+01:00"
  compact      | 60           | "+0100"      | "UTC+01:00"
  chatham      | 765          | "+12:45"     | "UTC+12:45"
  newfoundland | -210         | "-03:30"     | "UTC-03:30"
  just_behind  | -30          | "-00:30"     | "UTC-00:30"
}

test "times are on the first row's clock, which is named if any row has another" (
  first: Zone,
  second: Zone,
  others: List<Zone>,
) {
  // A row that's skipped has no say.
  zones = [first, second] + others
  var text = "{headings}\n1970-01-02 00:00+09:00,20"
  for at, zone in zones {
    text.add("\n{timestamp.write(1440 + at * 5 + zone.minutes)}{zone.written},20,50,12,7,100")
  }

  loaded = read_log(text)
  expect (loaded.log.first_minute, loaded.log.size()) == (1440 + first.minutes, zones.size)
  expect loaded.notes.size == 1 + Int(zones.any(zone => zone.minutes != first.minutes))
  expect notes_in(loaded)[1..].all(note => note.contains("ll times are at {first.named},"))
}

test "any kind of line ending is read" {
  rows = [
    "\u{feff}{headings}",
    "2026-01-01 10:00,20,50,12,7,100",
    "2026-01-01 10:05,20,50,12,7,110",
  ]
  expect powers_in(read_log(rows.join(each("\n", "\r\n", "\r")))) == [100, 110]
}

test "a file that can't be used is refused with the reason" {
  expect refusal_of("").starts_with("Its first row names no chillers.")
  expect refusal_of("{headings}\n14/07/2026 09:35,1,1,1,1,1").starts_with("It needs two or more")
  expect refusal_of("{headings}\n\"2026").starts_with("It isn't a CSV file")
  expect refusal_of("t,A flow,A entering,A power")
    == "It has no column for the leaving temperature of A."
  expect refusal_of("{headings}\n2026-01-01 00:00,,,,,\n2026-01-02 00:00,,,,,")
    == "Its rows are 1440 minutes apart, and the most is 60."
}

fn headings_for(chillers: Int) -> Text {
  columns = List.filled_by(chillers, at => {
    ["flow", "entering", "leaving", "power"].map(word => "CH-{at + 1} {word}").join(",")
  })

  "Time,{columns.join(",")}"
}

test "bad headings are refused in words that say what to mend" {
  expect refusal_of(headings_for(7)) == "It has 7 chillers, and the most is 6."
  expect refusal_of("{headings_for(1)},CH-1 return")
    == "The column “CH-1 return” repeats an earlier one."
  expect refusal_of("{headings_for(1)} (tons)")
    == "“CH-1 power (tons)” needs one of these units, in brackets: L/s, m³/h, gpm, °C, °F, kW or W."
}
