// The plan as a spreadsheet, with a row for each time that it differs from the log.
import csv
import ../rules/study { Study }
import ../rules/swaps { find_swaps }
import ../words
import ./timestamp

pub fn swaps_csv(study: Study) -> Text {
  var writer = csv.Writer.for_people(',')
  writer.write_row(["From", "To", "Ran", "Instead", "Avoidable (kWh)"])
  for swap in find_swaps(study) {
    writer.write_row([
      timestamp.write(study.log.minute_at(swap.from)),
      timestamp.write(study.log.minute_at(swap.to)),
      words.lineup(study.log, swap.ran),
      words.lineup(study.log, swap.instead),
      study.log.kilowatt_hours(swap.saved(study)).to_fixed(2),
    ])
  }

  // Excel needs this mark to read the file as UTF-8.
  "\u{feff}{writer.take_text()}"
}
