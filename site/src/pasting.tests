// Two exports in one file, the second pasted under the first with its own heading row.
import test_tabs { css, role }
import ./browsing { avoidable, drop_file, open_rated, totals }
import ./files/log_file { read_log }
import ./files/timestamp
import ./fixture { csv_of, plain_day }

// The plain day again, from 11:00.
fn later_day(chillers: Int = 2) -> Text {
  csv_of("?".repeat(plain_day.size) + plain_day, chillers: chillers)
}

// The plain day, and under it this export, which then has its heading row at line 22.
fn pasted(second: Str) -> Text { "{csv_of(plain_day)}\n{second}" }

fn with_chillers_swapped(text: Str) -> Text {
  rows = text.lines().map(line => {
    cells = line.split(',').list()
    [cells[..2], cells[6..], cells[2..6]].map(part => part.join(",")).join(",")
  })

  rows.join("\n")
}

fn in_cubic_meters(text: Str) -> Text {
  text.replace("flow", "flow (m³/h)").replace(",30,12,", ",108,12,").replace(",15,12,", ",54,12,")
}

test "a second export with other columns is refused, and the open log stays" with test_tabs {
  tab = open_rated(csv_of(plain_day))
  second =
    each(with_chillers_swapped(later_day()), in_cubic_meters(later_day()), later_day(chillers: 3))
  drop_file(tab, "both.csv", pasted(second))
  expect totals(tab) == ["2,828 kWh", "with no gaps", "640 kWh", "2"]
  expect tab.has_text(role(:alert), "both.csv wasn't opened. The headings at line 22 ")
}

fn reworded(text: Str) -> Text {
  text
    .replace("entering", "return")
    .replace("leaving", "supply")
    .replace("2 power", "2 power,Notes")
}

fn with_remark_for_headings(text: Str) -> Text {
  "CH-1 flow meter replaced\n{text.lines()[1..].join("\n")}"
}

test "a second export with the same columns is read, however they're worded" with test_tabs {
  second = each(later_day(), reworded(later_day()), with_remark_for_headings(later_day()))
  tab = open_rated(pasted(second))
  expect totals(tab) == ["5,657 kWh", "with no gaps", "1,280 kWh", "4"]
  expect avoidable(tab) == ["200 kWh less"]
}

test "a second export with another separator is skipped, heading row and all" with test_tabs {
  tab = open_rated(pasted(later_day().replace(",", ";")))
  expect totals(tab) == ["2,828 kWh", "with no gaps", "640 kWh", "2"]
  expect avoidable(tab) == ["100 kWh less"]
  expect tab.texts(css(".notes li"))
    == ["Skipped 21 rows with an unreadable time or too few cells, first at line 22."]
}

// What a column holds, and its figure in the usual unit and in another.
table Kind  | word: Str   | synonym: Str  | unit: Str | figure: Str | converted: Str {
  flow      | "flow"      | "CHW flow"    | "m³/h"    | "30"        | "108"
  entering  | "entering"  | "Return Temp" | "°F"      | "15"        | "59"
  leaving   | "leaving"   | "supply"      | "°F"      | "10"        | "50"
  power     | "power"     | "power draw"  | "W"       | "120"       | "120000"
  condenser | "Condenser" | "CW temp"     | "°F"      | "20"        | "68"
  ignored   | "Humidity"  | "Notes"       | "%"       | "55"        | "checked"
}

type Scale = usual | other | unknown
data Field { chiller: Text, kind: Kind, scale: Scale = :usual, is_reworded: Bool = false }

fn fields_of(chiller: Str) -> List<Field> { Kind.all[..4].map(kind => Field { chiller, kind }) }

fn Field.heading(self) -> Text {
  unit = match @scale {
    :usual => Text("")
    :other => " ({@kind.unit})"
    :unknown => " (K)"
  }

  "{@chiller} {if @is_reworded { @kind.synonym } else { @kind.word }}{unit}"
}

// B draws more than the others, so that it can't pass for one of them.
fn Field.cell(self) -> Text {
  figure = if @scale == :other { @kind.converted } else { @kind.figure }
  if @chiller == "B" { figure.replace("120", "160") } else { figure }
}

fn export_of(fields: [Field], first_row: Int) -> Text {
  cells = fields.map(field => field.cell()).join(",")
  rows = List.filled_by(3, row => "{timestamp.write((first_row + row) * 5)},{cells}\n")
  "Time,{fields.map(field => field.heading()).join(",")}\n{rows.join("")}"
}

// Any of these leaves headings that could begin a file.
type Variation = swap(u8, u8) | convert(u8) | reword(u8) | insert_ignored(u8) | append_ignored

type Difference =
  | varied(Variation)
  | unknown_unit(u8)
  | without(u8)
  | without_last
  | without_b
  | with_c
  | renamed

fn vary(edit fields: List<Field>, variation: Variation) {
  (size, ignored) = (fields.size, Field { chiller: "", kind: :ignored })
  match variation {
    :swap(one, other) => fields.swap(Int(one) % size, Int(other) % size)
    :convert(at) => fields[Int(at) % size].scale = :other
    :reword(at) => fields[Int(at) % size].is_reworded = true
    :insert_ignored(at) => fields.insert(Int(at) % size, ignored)
    :append_ignored => fields.push(ignored)
  }
}

// A always keeps its four columns, so the row is still a heading row.
fn differ(edit fields: List<Field>, difference: Difference) {
  size = fields.size
  match difference {
    :varied(variation) => vary(edit fields, variation)
    :unknown_unit(at) => fields[Int(at) % size].scale = :unknown
    :without(at) => if fields[Int(at) % size].chiller != "A" { fields.remove(Int(at) % size) }
    :without_last => if fields[size - 1].chiller != "A" { fields.remove(size - 1) }
    :without_b => fields.retain(field => field.chiller != "B")
    :with_c => fields += fields_of("C")
    :renamed => for edit field in fields { field.chiller = field.chiller.replace("B", "D") }
  }
}

fn columns_read(fields: [Field]) -> List<(Int, Field)> {
  List
    .filled_by(fields.size, at => (at, Field { ..fields[at], is_reworded: false }))
    .filter(((_, field)) => field.kind != :ignored)
}

type Differences = List<Difference> where it.size <= 3

test "a later export is read just as its own headings say, or else its line is named" (
  variations: List<Variation>,
  has_condenser: Bool,
  differences: Differences,
) {
  var first = fields_of("A") + fields_of("B")
  if has_condenser { first.push(Field { chiller: "", kind: :condenser }) }
  for variation in variations { vary(edit first, variation) }
  var last = copy first
  for difference in differences { differ(edit last, difference) }

  is_same = columns_read(first) == columns_read(last)
  loaded = read_log(export_of(first, 0) + export_of(first, 3) + export_of(last, 6)) catch refusal {
    expect not is_same and refusal.message.contains(" line 9 ")
    return
  }

  expect is_same and loaded.log.size() == 9
  alone = read_log(export_of(last, 6)).log
  expect loaded.log.condenser[6..] == alone.condenser
  expect loaded.log.chillers.map(chiller => (chiller.name, chiller.readings[6..].list()))
    == alone.chillers.map(chiller => (chiller.name, chiller.readings))
}
