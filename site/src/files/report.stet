// The spreadsheets that can be downloaded.
import csv
import ../rules/staging/replay { StagingReplay }
import ../rules/study { Study }
import ../rules/alternative/swaps { find_swaps }
import ../words
import ./timestamp

// The plan, with a row for each time that it differs from the log.
pub fn swaps_csv(study: Study) -> Text {
  var writer = csv.Writer.for_people(',')
  writer.write_row(["From", "To", "Ran", "Instead", "Avoidable (kWh)"])
  for swap in find_swaps(study) {
    writer.write_row([
      timestamp.write(study.log.minute_at(swap.from)),
      timestamp.write(study.log.minute_at(swap.to)),
      words.lineup(study.log, swap.ran),
      words.lineup(study.log, swap.instead),
      study.log.kilowatt_hours(swap.saved(study)).to_fixed(2),
    ])
  }

  for_excel(writer.take_text())
}

// There's a row for each stretch with one stage and combination, and a gap ends a stretch.
pub fn replay_csv(study: Study, replay: StagingReplay) -> Text {
  var writer = csv.Writer.for_people(','), from = 0
  writer.write_row(["From", "To", "Stage", "Chillers"])
  for at, decision in replay.decisions {
    to = at + 1
    if study.history.snapshots[at] is not none {
      if replay.decisions.get(to) == decision and study.history.snapshots[to] is not none {
        continue
      }

      writer.write_row([
        timestamp.write(study.log.minute_at(from)),
        timestamp.write(study.log.minute_at(to)),
        "{decision.stage}",
        words.lineup(study.log, decision.lineup),
      ])
    }

    from = to
  }

  for_excel(writer.take_text())
}

// Excel needs this mark to read the file as UTF-8.
fn for_excel(text: Str) -> Text { "\u{feff}{text}" }
