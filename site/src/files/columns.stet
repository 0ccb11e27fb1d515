// Works out what each column of a file holds, from headings such as "CH-1 flow (L/s)".
import ../rules/log { most_chillers }
import ../rules/reading { from_fahrenheit }

pub table Quantity | label: Str {
  flow             | "flow"
  entering         | "entering temperature"
  leaving          | "leaving temperature"
  power            | "power"
}

pub type Unit =
  | liters_a_second
  | cubic_meters_an_hour
  | gallons_a_minute
  | celsius
  | fahrenheit
  | kilowatts
  | watts

pub data Column { position: Int, unit: Unit }

pub data ChillerColumns {
  name: Text,
  flow: Column,
  entering: Column,
  leaving: Column,
  power: Column,
}

// The time is always in the first column.
pub data Layout {
  heading_count: Int,
  chillers: List<ChillerColumns>,
  condenser: Column?,
  ignored: List<Text>,
}

// Whether any column that the page reads figures from passes this test.
pub fn Layout.has_column(self, is_wanted: fn(Column) -> Bool) -> Bool {
  (@condenser is some(column) and is_wanted(column)) or @chillers.any(each => {
    [each.flow, each.entering, each.leaving, each.power].any(is_wanted)
  })
}

pub type HeadingError =
  | no_chillers
  | too_many_chillers(Int)
  | missing(chiller: Text, quantity: Quantity)
  | repeated(heading: Text)
  | unknown_unit(heading: Text)
  | changed(line: Int)

// Gives liters a second, degrees Celsius or kilowatts.
pub fn Unit.to_metric(self, figure: F64) -> F64 {
  match self {
    :liters_a_second | :celsius | :kilowatts => figure
    :cubic_meters_an_hour => figure / 3.6
    :gallons_a_minute => figure * 3.785411784 / 60.0
    :fahrenheit => from_fahrenheit(figure)
    :watts => figure / 1000.0
  }
}

data Found { heading: Text, position: Int, quantity: Quantity, unit_word: Text }

pub fn read_layout(headings: [Text]) -> Layout {
  var by_chiller = Map<Text, List<Found>>(), condenser: Column? = none, ignored = List<Text>()
  for position in 1..headings.size {
    heading = headings[position].trim()
    match meaning_of(heading) {
      :chiller(name, quantity, unit_word) => {
        by_chiller.get_or_insert(name, []).push(Found { heading, position, quantity, unit_word })
      }
      :condenser(unit_word) if condenser is none => {
        condenser = Found { heading, position, quantity: :entering, unit_word }.column()
      }
      else => if not heading.is_empty() { ignored.push(heading) }
    }
  }

  var chillers = List<ChillerColumns>()
  for name, found in by_chiller {
    // A lone column, such as "Tower power", belongs to something other than a chiller.
    if found.size == 1 {
      ignored.push(found[0].heading)
    } else {
      chillers.push(gather(name, found))
    }
  }

  if chillers.is_empty() { fail HeadingError.no_chillers }
  if chillers.size > most_chillers { fail HeadingError.too_many_chillers(chillers.size) }
  Layout { heading_count: headings.size, chillers, condenser, ignored }
}

// The row has all four headings of some chiller, in any units.
pub fn is_heading_row(cells: [Text]) -> Bool {
  // Every row is asked, so those that haven't four different phrases are turned away cheaply.
  if cells.count(cell => is_phrase(cell)) < 4 { return false }
  phrases = Set.of(cells.filter(cell => is_phrase(cell)))
  if phrases.size < 4 { return false }

  var by_chiller = Map<Text, Set<Quantity>>()
  for phrase in phrases {
    :chiller(name, quantity, _) = meaning_of(phrase.trim()) else continue
    by_chiller.get_or_insert(name, Set()).add(quantity)
  }

  by_chiller.any((_, quantities) => quantities.size == Quantity.all.size)
}

// A chiller's heading has at least two words, which are its name and what's measured.
fn is_phrase(cell: Str) -> Bool { cell.size > 3 and (cell.trim().has(' ') or cell.has('_')) }

// Whether these headings have the same chillers and condenser, in the same places and units.
pub fn Layout.fits(self, headings: [Text]) -> Bool {
  other = read_layout(headings) catch _ { return false }
  other.chillers == @chillers and other.condenser == @condenser
}

fn gather(name: Str, found: [Found]) -> ChillerColumns {
  ChillerColumns {
    name,
    flow: only_column(name, found, :flow),
    entering: only_column(name, found, :entering),
    leaving: only_column(name, found, :leaving),
    power: only_column(name, found, :power),
  }
}

fn only_column(name: Str, found: [Found], quantity: Quantity) -> Column {
  match found.filter(each => each.quantity == quantity) {
    [] => fail HeadingError.missing(name, quantity)
    [only] => only.column()
    [_, second, ..] => fail HeadingError.repeated(second.heading)
  }
}

fn Found.column(self) -> Column {
  unit = unit_for(@quantity, @unit_word) else fail HeadingError.unknown_unit(@heading)
  Column { position: @position, unit }
}

type Meaning = chiller(Text, Quantity, unit_word: Text) | condenser(unit_word: Text) | other

// Where there are no brackets, whatever follows the name and isn't understood is taken for the
// unit. So a unit that the page doesn't know is refused, and is never read as the usual one.
fn meaning_of(heading: Str) -> Meaning {
  (title, in_brackets) = heading.replace("[", "(").cut('(')
  bracketed = in_brackets.map(unit => unit_word_of(unit))
  words = title.replace("_", " ").split(' ').list().filter(word => not word.is_empty())
  lower = words.map(word => word.lower_ascii())
  if lower.find_where(word => is_condenser(word)) is some(at) {
    left_over = unexplained(lower[at + 1..])
    is_weather = unit_for(:entering, left_over) is not none
      and not lower.any(word => word is "flow" | "power" | "kw" | "pressure" | "pump" | "leaving")
    return if is_weather { :condenser(bracketed else left_over) } else { :other }
  }

  name_size = lower.find_where(word => quantity_for(word) is not none or is_filler(word)) else 0
  quantity = lower.filter_map(word => quantity_for(word)).first() else return :other
  if name_size == 0 { return :other }
  :chiller(words[..name_size].join(" "), quantity, bracketed else unexplained(lower[name_size..]))
}

fn unexplained(words: [Text]) -> Text {
  rest =
    words.filter(word => quantity_for(word) is none and not is_filler(word) and not is_aside(word))
  unit_word_of(rest.join(""))
}

// Files spell ° and ³ in several encodings, so only ASCII is kept, unless there's nothing else.
fn unit_word_of(unit: Str) -> Text {
  spelled = unit.replace("℃", "c").replace("℉", "f").lower_ascii()
  kept = spelled.bytes.filter(mark => mark is 'a'..='z' | '0'..='9' | '%')
  if kept.is_empty() and not spelled.is_ascii() { spelled } else { kept.utf8_lossy() }
}

fn is_condenser(word: Str) -> Bool {
  word == "cw" or (word.starts_with("cond") and not word.starts_with("conduct"))
}

// One of these ends a chiller's name.
fn is_filler(word: Str) -> Bool { word is "chw" | "chilled" | "evap" | "evaporator" | "water" }

// These say nothing of what's measured, or of its unit.
fn is_aside(word: Str) -> Bool {
  word is "temp" | "temp." | "temperature" | "rate" | "in" | "inlet" | "input" | "draw" | "meter"
    | "sensor" | "active" | "total" | "avg" | "average" | "mean" | "value"
}

table quantity_for(word: Str) -> Quantity? {
  "flow"                 => :flow
  "entering" or "return" => :entering
  "leaving" or "supply"  => :leaving
  "power" or "kw"        => :power
  else                   => none
}

table unit_for(quantity: Quantity, word: Str) -> Unit? {
  :flow                 | "" or "ls" or "lps" => :liters_a_second
  :flow                 | "m3h" or "mh"       => :cubic_meters_an_hour
  :flow                 | "gpm"               => :gallons_a_minute
  :entering or :leaving | "" or "c" or "degc" => :celsius
  :entering or :leaving | "f" or "degf"       => :fahrenheit
  :power                | "" or "kw"          => :kilowatts
  :power                | "w"                 => :watts
  _                     | _                   => none
}
