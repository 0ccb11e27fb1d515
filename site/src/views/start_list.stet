// Every start in the log, each of which leads to its place on the timeline.
import fields
import extra/data_table
import ../files/timestamp
import ../rules/starts { Run }
import ../rules/study { Study }
import ../viewer
import ../words

// A run that's lost in a gap has no length, so it sorts last.
data Line {
  position: Int,
  started: Text,
  chiller: Text,
  minutes: Int?,
  outcome: Text,
  load: Int?,
  seen_minutes: Int,
}

Line is fields.Fields

pub view StartList(study: Frozen<Study>) {
  live lines = lines_of(study.value)
  live columns = [
    data_table.column("started", "Started"),
    data_table.column("chiller", "Chiller", filter: true),
    data_table.column("outcome", "Run", filter: true),
    data_table.column("minutes", "Ran for"),
    data_table.column("load", "Plant load"),
  ]
  live table = data_table.table(
    @lines,
    line => "{line.position} {line.chiller}",
    @columns,
    default_sort: "started",
  )

  <section class="panel" id="starts" aria-label="Starts">
    <header>
      <hgroup>
        <h2>{@lines.size.with_noun("start")}</h2>
        <p>
          "A chiller that's found running after a gap isn't counted, since nobody saw it start."
        </p>
      </hgroup>
      <div class="row">
        <data_table.Filter table={@table} field="chiller"/>
        <data_table.Filter table={@table} field="outcome"/>
      </div>
    </header>
    <data_table.Table table={@table} label="Starts" empty="No chiller was seen to start.">
      view cell(line, field) { <Cell study={study} line={line} field={field}/> }
    </data_table.Table>
    <data_table.Footer table={@table}/>
  </section>
}

view Cell(study: Frozen<Study>, line: Line, field: Text) {
  match field {
    "started" => {
      <button class="link" on.click={viewer.visit(study.log, line.position, :hours)}>
        {words.moment(study.log.minute_at(line.position))}
      </button>
    }
    "chiller" => "{line.chiller}"
    "outcome" => <span class.is-rapid={line.outcome == short}>{line.outcome}</span>
    "minutes" => {
      if line.minutes is none { "at least " }
      "{words.duration(line.seen_minutes)}"
    }
    else => if line.load is some(load) { "{words.kilowatts(load)}" } else { "unknown" }
  }
}

const short = "Too short"

fn lines_of(study: Study) -> List<Line> {
  var lines = List<Line>()
  for chiller, duty in study.duties {
    for run in duty.runs { lines.push(line_for(study, chiller, run)) }
  }

  lines
}

fn line_for(study: Study, chiller: Int, run: Run) -> Line {
  seen_minutes = (run.to - run.from) * study.log.interval
  outcome = if run.is_short(study.min_run()) {
    short
  } else if run.is_stop_seen {
    "Long enough"
  } else {
    "Stop not seen"
  }

  Line {
    position: run.from,
    started: timestamp.write(study.log.minute_at(run.from)),
    chiller: study.log.chillers[chiller].name,
    minutes: if run.is_stop_seen { seen_minutes } else { none },
    outcome,
    load: study.history.snapshots[run.from]?.demand.load,
    seen_minutes,
  }
}
