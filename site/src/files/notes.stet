// What the page says about a file that it has opened.
import ./timestamp

pub type Note =
  | unreadable_rows(count: Int, first_line: Int)
  | overfull_rows(count: Int, first_line: Int)
  | conflicts(times: Int)
  | clock(offset: Int)
  | no_condenser
  | ignored_columns(headings: List<Text>)

pub fn Note.text(self) -> Text {
  match self {
    :unreadable_rows(count, line) => {
      "Skipped {count.with_noun("row")} with an unreadable time or too few cells, first at line {line}."
    }
    :overfull_rows(count, line) => {
      "Skipped {count.with_noun("row")} with too many cells, first at line {line}."
    }
    :conflicts(times) => "Left a gap at {times.with_noun("time")} with rows that disagree."
    :clock(offset) => {
      zone = timestamp.offset_text(offset)
      "This log's offsets differ, so all times are at {zone}, the clock of its first row."
    }
    :no_condenser => "With no condenser temperature, efficiency is compared across all weathers."
    :ignored_columns(headings) => "Ignored these columns: {headings.join(", ")}."
  }
}

// The one that says which clock the log is on, which it has only if its times' offsets differ.
pub fn clock_note(notes: [Note]) -> Text? { notes.first_where(note => note is :clock(_))?.text() }
