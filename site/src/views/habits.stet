// Where the avoidable energy comes from, added up over the whole log.
import browser
import fields
import extra/data_table { Query }
import ../charts/bars { Bar }
import ../files/report { swaps_csv }
import ../rules/study { Study }
import ../rules/alternative/swaps { Habit, find_habits }
import ../viewer
import ../words
import ./parts { Pips }

data Line { index: Int, fault: Text, ran: Text, instead: Text, load: Int, minutes: Int, saved: F64 }
Line is fields.Fields

pub view Habits(study: Frozen<Study>) {
  var query = Query { page_size: 10 }

  live habits = find_habits(study.value)
  live lines = List.filled_by(@habits.size, index => line_for(study.value, index, @habits[index]))
  live columns = [
    data_table.column("fault", "Fault"),
    data_table.column("ran", "What ran"),
    data_table.column("instead", "Instead"),
    data_table.column("load", "Mean load"),
    data_table.column("minutes", "Time"),
    data_table.column("saved", "Avoidable"),
    data_table.column("example", "Example", has_data: false),
  ]
  live table = data_table.table(
    @lines,
    line => "{line.index}",
    @columns,
    @query,
    default_sort: "-saved",
    on.query: @query = value,
  )
  live planned_starts = study.starts_in(study.plan.lineups)

  <section class="panel" id="habits" aria-label="Habits">
    <header>
      <hgroup>
        <h2>"Where the avoidable energy goes"</h2>
        <p>
          "Over the whole log, the alternative makes {@planned_starts.with_noun("start")} to the "
          "log's {study.tally(0, study.size()).starts.with_commas()}. "
          "No run that it changes lasts under {study.settings.min_run_minutes} minutes."
        </p>
      </hgroup>
      <button
        class="small"
        disabled={@habits.is_empty()}
        on.click={Files.download(File([swaps_csv(study.value)], "avoidable-hours.csv"))}
      >
        "Download every instance"
      </button>
    </header>
    <data_table.Table table={@table} label="Habits" empty="The alternative is the same as the log.">
      view cell(line, field) {
        if @habits.get(line.index) is some(habit) {
          <Cell study={study} habit={habit} line={line} field={field}/>
        }
      }
    </data_table.Table>
    if @habits.size > 10 { <data_table.Footer table={@table}/> }
  </section>
}

view Cell(study: Frozen<Study>, habit: Habit, line: Line, field: Text) {
  worst = Bar { from: habit.worst.from, to: habit.worst.to }

  match field {
    "fault" => "{line.fault}"
    "ran" => <Pips lineup={habit.ran} count={study.duties.size}>{line.ran}</Pips>
    "instead" => <Pips lineup={habit.instead} count={study.duties.size}>{line.instead}</Pips>
    "load" => "{words.kilowatts(line.load)}"
    "minutes" => "{words.duration(line.minutes)}"
    "saved" => <strong class="is-avoidable">"{words.whole(line.saved)} kWh"</strong>
    else => {
      <button class="link" on.click={viewer.visit(study.log, worst.highlight(study.value), :day)}>
        {words.day(study.log.minute_at(worst.from))}
      </button>
    }
  }
}

fn line_for(study: Study, index: Int, habit: Habit) -> Line {
  Line {
    index,
    fault: fault_for(habit.ran.size() - habit.instead.size()),
    ran: words.lineup(study.log, habit.ran),
    instead: words.lineup(study.log, habit.instead),
    load: habit.mean_load,
    minutes: habit.readings * study.log.interval,
    saved: study.log.kilowatt_hours(habit.saved),
  }
}

fn fault_for(surplus: Int) -> Text {
  match surplus {
    0 => "Wrong chiller"
    1 => "One too many"
    -1 => "One too few"
    else => if surplus > 0 { "{surplus} too many" } else { "{-surplus} too few" }
  }
}
