// The form for a staging table, which has a row for each stage.
import fields
import icons { Icon }
import extra/data_table
import ../desk
import ../entries { Entry, entries_of, explain, read_entries }
import ../rules/lineup { lineup_of }
import ../rules/log { Log }
import ../rules/staging { Staging, most_stages }
import ../rules/study { Study }

// Until something is entered, the form shows the table that's in use, which another tab may change.
pub data Draft { entries: List<Entry>? = none, notice: Text = "" }

data Line { stage: Int }
Line is fields.Fields

pub view StageForm(study: Frozen<Study>, in_use: Staging?, edit draft: Draft) {
  live entries = @draft.entries else entries_of(in_use)
  live lines = List.filled_by(@entries.size, index => Line { stage: index + 1 })
  live columns = [
    data_table.column("stage", "Stage", sortable: false),
    data_table.column("chillers", "Chillers", has_data: false),
    data_table.column("up", "Up above, kW", has_data: false),
    data_table.column("down", "Down below, kW", has_data: false),
    data_table.actions_column("Remove"),
  ]
  live table = data_table.table(@lines, line => "{line.stage}", @columns)

  fn enter(take changed: List<Entry>) {
    @draft = Draft { entries: if changed == entries_of(in_use) { none } else { changed } }
  }

  // A stage that's replaced by none is removed.
  fn replace_stage(stage: Int, entry: Entry?) {
    var changed = @entries
    if entry is some(kept) { changed[stage - 1] = kept } else { changed.remove(stage - 1) }
    enter(changed)
  }

  fn submit() {
    staging = read_entries(@entries, study.duties.size) catch refusal {
      @draft.notice = explain(refusal)
      return
    }

    desk.use_staging(staging)
    @draft = Draft {}
  }

  <form class="panel" id="stage-form" aria-label="Staging table" on.submit={submit()}>
    <hgroup>
      <h2>"Your staging table"</h2>
      <p>
        "The plant steps up to a stage when the load is above its up, "
        "and back out of it when the load is below its down."
      </p>
    </hgroup>
    <data_table.Table table={@table} label="Stages to enter">
      view cell(line, field) {
        if @entries.get(line.stage - 1) is some(entry) {
          <Cell
            log={study.log}
            stage={line.stage}
            entry={entry}
            field={field}
            is_only={@entries.size == 1}
            on.replace={replace_stage(line.stage, value)}
          />
        }
      }
    </data_table.Table>
    <footer>
      <button class="primary">"Replay this table"</button>
      <button
        type="button"
        disabled={@entries.size >= most_stages}
        on.click={enter(@entries + [Entry {}])}
      >
        "Add a stage"
      </button>
    </footer>
    <p class="note" id="stage-status" role="status">
      if not @draft.notice.is_empty() { <strong class="is-rapid">"{@draft.notice} "</strong> }
      if in_use is none {
        "No table is in use yet."
      } else if @draft.entries is none {
        "This table is in use."
      } else {
        "The last good table is still in use."
      }
    </p>
  </form>
}

view Cell(log: Log, stage: Int, entry: Entry, field: Text, is_only: Bool, on.replace: Entry?) {
  fn tick(chiller: Int, is_ticked: Bool) {
    others = entry.chillers.without(lineup_of([chiller]))
    on.replace(Entry { ..entry, chillers: if is_ticked { others.plus(chiller) } else { others } })
  }

  match field {
    "stage" => "{stage}"
    "chillers" => {
      <div class="ticks">
        for index, chiller in log.chillers key index {
          <label class="chiller-{index}">
            <input
              type="checkbox"
              aria-label="{chiller.name} in stage {stage}"
              checked={entry.chillers.has(index)}
              on.change={tick(index, checked)}
            />
            {chiller.name}
          </label>
        }
      </div>
    }
    "up" => if stage > 1 {
      <input
        class="load"
        inputmode="numeric"
        aria-label="Stage {stage} up, kW"
        value={entry.up}
        on.input={on.replace(Entry { ..entry, up: value })}
      />
    }
    "down" => if stage > 1 {
      <input
        class="load"
        inputmode="numeric"
        aria-label="Stage {stage} down, kW"
        value={entry.down}
        on.input={on.replace(Entry { ..entry, down: value })}
      />
    }
    else => {
      <button
        type="button"
        class="icon ghost"
        aria-label="Remove stage {stage}"
        disabled={is_only}
        on.click={on.replace(none)}
      >
        <Icon name={icons.x}/>
      </button>
    }
  }
}
