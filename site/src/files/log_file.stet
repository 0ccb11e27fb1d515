// Reads a CSV file of readings, and says what it had to leave out.
import csv
import ../rules/grid { GridError, longest_interval, most_readings }
import ../rules/log { Log, Row, most_chillers }
import ../rules/reading { Instruments }
import ./columns { Column, HeadingError, Layout, is_heading_row, read_layout }
import ./notes { Note }
import ./numbers { DecimalMark, find_decimal_mark, read_number }
import ./shape { Shape }
import ./timestamp { Timestamp }

// This many rows are enough to show what cells a file's rows have, and how it marks decimals.
const sampled_rows = 100

pub data Loaded { log: Log, notes: List<Note> = [] }

pub data FileRefusal { message: Text }

pub fn read_log(text: Str) -> Loaded fails FileRefusal {
  load(text) catch error {
    message = match error {
      csv.ParseError(broken) => "It isn't a CSV file that can be read: {broken}."
      HeadingError(heading) => explain_heading(heading)
      GridError(times) => explain_times(times)
    }

    fail FileRefusal { message }
  }
}

fn load(text: Str) -> Loaded {
  // Only the headings are asked, since a torn row can make decimal commas look like separators.
  separator = csv.guess_separator(heading_row(text.trim()))

  // Only an old Mac's file has no line feeds, and repairing any other would double the wait.
  lines = if text.has('\n') { Text(text) } else { csv.repair(text, separator) }
  table = Table.read(lines, separator)
  log = Log.from_rows(table.layout.chillers.map(chiller => chiller.name), table.rows)
  Loaded { notes: table.notes(log), log }
}

fn heading_row(text: Str) -> Str {
  var is_quoted = false
  for at, byte in text.bytes {
    if byte == '"' { is_quoted = not is_quoted }
    if byte is '\r' | '\n' and not is_quoted { return text[..at] }
  }

  text
}

// The rows that have been read so far, and the lines of those that were left out.
type Table {
  layout: Layout,
  decimal_mark: DecimalMark?,
  shape: Shape,
  rows: List<Row> = [],
  unreadable_lines: List<Int> = [],
  overfull_lines: List<Int> = [],
  // Times that give an offset are moved to the first row's, so a clock change leaves no gap.
  first_offset: Int? = none,
  has_other_offsets: Bool = false,
}

fn Table.read(text: Str, separator: csv.Separator) -> Table {
  var reader = csv.reader(text, separator)
  if not reader.next() { fail HeadingError.no_chillers }

  (layout, sample) = (read_layout(reader.row), next_rows(copy reader))
  shape = Shape.of(layout, reader.row, sample)
  var table = Table { layout, decimal_mark: decimal_mark_of(sample, separator), shape }
  while reader.next() {
    if is_heading_row(reader.row) {
      table.begin_export(reader)
      continue
    }

    match table.shape.judge(table.layout, reader.row) {
      :whole(stamp) => table.add_row(stamp, reader.row)
      :too_many_cells => table.overfull_lines.push(reader.line)
      :unreadable => table.unreadable_lines.push(reader.line)
    }
  }

  table
}

fn next_rows(take reader: csv.Reader) -> List<List<Text>> {
  var rows = List<List<Text>>()
  while rows.size < sampled_rows and reader.next() { rows.push(reader.row) }
  rows
}

fn decimal_mark_of(sample: [List<Text>], separator: csv.Separator) -> DecimalMark? {
  if find_decimal_mark(sample.flat_map(row => row)) is some(mark) { return mark }
  if separator == ',' { :point } else { none }
}

// The reader is at the heading row of an export that was pasted under another.
fn Table.begin_export(edit self, reader: csv.Reader) {
  if not @layout.fits(reader.row) { fail HeadingError.changed(reader.line) }
  @unreadable_lines.push(reader.line)

  // It may end with more or fewer of the columns that are ignored.
  if reader.row.size != @shape.heading_count {
    @shape = Shape.of(@layout, reader.row, next_rows(copy reader))
  }
}

fn Table.add_row(edit self, stamp: Timestamp, cells: [Text]) {
  var minute = stamp.minute
  if stamp.offset is some(offset) {
    shown_offset = @first_offset else offset
    @first_offset = shown_offset
    if offset != shown_offset { @has_other_offsets = true }
    minute += shown_offset - offset
  }

  readings = @layout.chillers.map(chiller => {
    instruments = Instruments {
      flow: @figure(cells, chiller.flow),
      entering: @figure(cells, chiller.entering),
      leaving: @figure(cells, chiller.leaving),
      kilowatts: @figure(cells, chiller.power),
    }

    instruments.reading()
  })

  condenser = if @layout.condenser is some(column) { @figure(cells, column) } else { none }
  @rows.push(Row { minute, seconds_past: stamp.seconds_past, readings, condenser })
}

fn Table.figure(self, cells: [Text], column: Column) -> F64? {
  column.unit.to_metric(try read_number(cells[column.position].trim(), @decimal_mark))
}

fn Table.notes(self, log: Log) -> List<Note> {
  var notes = List<Note>()
  if @unreadable_lines.first() is some(line) {
    notes.push(:unreadable_rows(@unreadable_lines.size, line))
  }

  if @overfull_lines.first() is some(line) {
    notes.push(:overfull_rows(@overfull_lines.size, line))
  }

  if log.conflicts > 0 { notes.push(:conflicts(log.conflicts)) }
  if @has_other_offsets and @first_offset is some(offset) { notes.push(:clock(offset)) }
  if @layout.condenser is none { notes.push(:no_condenser) }
  if not @layout.ignored.is_empty() { notes.push(:ignored_columns(@layout.ignored)) }
  notes
}

fn explain_heading(error: HeadingError) -> Text {
  match error {
    :no_chillers => "Its first row names no chillers. Headings should read like “CH-1 flow (L/s)”."
    :too_many_chillers(count) => "It has {count} chillers, and the most is {most_chillers}."
    :missing(chiller, quantity) => "It has no column for the {quantity.label} of {chiller}."
    :repeated(heading) => "The column “{heading}” repeats an earlier one."
    :unknown_unit(heading) => {
      "“{heading}” needs one of these units, in brackets: L/s, m³/h, gpm, °C, °F, kW or W."
    }
    :changed(line) => {
      "The headings at line {line} differ from the first row's. Every export in a file needs the same chillers and condenser, in the same columns and units."
    }
  }
}

fn explain_times(error: GridError) -> Text {
  match error {
    :too_few_rows => "It needs two or more rows that begin with a time such as 2026-07-14 09:35."
    :too_sparse(minutes) => {
      "Its rows are {minutes} minutes apart, and the most is {longest_interval}."
    }
    :not_whole_minutes(seconds) => {
      "Its rows are {seconds.with_noun("second")} apart, and they have to be a whole number of minutes apart."
    }
    :too_long(first, last) => {
      span = "{timestamp.date_of(first)} to {timestamp.date_of(last)}"
      "It runs from {span}, which is more than {most_readings.with_commas()} intervals."
    }
  }
}
