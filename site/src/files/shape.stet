// What a whole row looks like under one heading row, which tells it from a row that's torn.
import ./columns { Layout }
import ./numbers { is_number }
import ./timestamp { Timestamp }

pub type Verdict = whole(Timestamp) | too_many_cells | unreadable

pub type Shape {
  // A pasted export may have more or fewer than the file's first row, whose count the layout has.
  pub readonly heading_count: Int,
  // Some loggers end every row with a cell that has no heading.
  usual_cell_count: Int?,
  // The columns, from the second to the last figure, that usually hold no time.
  timeless: List<Int>,
}

// The sample has the first rows under these headings.
pub fn Shape.of(layout: Layout, headings: [Text], sample: [List<Text>]) -> Shape {
  timeless = List.filled_by(headings.size - 1, at => at + 1).filter(at => {
    timed_rows = sample.count(row => at < row.size and timestamp.is_in(row[at]))
    2 * timed_rows <= sample.size and layout.has_column(column => column.position >= at)
  })

  usual_cell_count = sample.map(row => row.size).sorted().get((sample.size - 1) / 2)
  Shape { heading_count: headings.size, usual_cell_count, timeless }
}

// This alone decides whether a row is believed.
pub fn Shape.judge(self, layout: Layout, cells: [Text]) -> Verdict {
  // A row needn't have cells for the headings that only one of the exports has at its end.
  needed = min(@heading_count, layout.heading_count)

  // A row that's cut short may end in the middle of a number, so none of it is trusted.
  if cells.size < needed { return :unreadable }

  // A torn row may have run into the next, which puts its figures under the wrong headings.
  is_long = cells.size > needed and cells.size != @usual_cell_count
  if is_long and @has_stray_number_or_time(cells) { return :too_many_cells }

  // Two torn rows may also add up to as many cells as a whole one has.
  stamp = timestamp.parse(cells[0]) else return :unreadable
  if has_time_among_figures(layout, cells) { :unreadable } else { :whole(stamp) }
}

// If just blanks and words stick out, only the next row's time tells that from a row with a remark.
fn Shape.has_stray_number_or_time(self, cells: [Text]) -> Bool {
  past_headings = cells[min(@heading_count, cells.size)..]
  past_headings.any(cell => is_number(cell.trim()) or timestamp.is_in(cell))
    or @timeless.any(at => timestamp.is_in(cells[at]))
}

// Every row is asked, so this only looks at each figure's end, for a time as long as the row's own.
fn has_time_among_figures(layout: Layout, cells: [Text]) -> Bool {
  layout.has_column(column => ends_with_time(cells[column.position], cells[0].size))
}

fn ends_with_time(cell: Str, time_size: Int) -> Bool {
  cell.size >= time_size and timestamp.is_in(cell.bytes[cell.size - time_size..].utf8_lossy())
}
