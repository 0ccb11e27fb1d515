// The form for a staging table, which has a row for each stage.
import fields
import icons { Icon }
import extra/data_table
import ../desk
import ../entries { Entry, entries_of, explain, read_entries }
import ../rules/lineup { lineup_of }
import ../rules/log { Log }
import ../rules/staging/stages { Staging, most_stages }
import ../rules/study { Study }
import ../rules/staging/suggestion { suggest }

// Until something is entered, the form shows the table that's in use, which another tab may change.
pub data Draft { entries: List<Entry>? = none, notice: Text = "", undo: Undo? = none }

// What a suggestion replaced, both in use and in the form.
pub data Undo { suggested: Staging, staging: Staging?, entries: List<Entry>? }

data Line { stage: Int }
Line is fields.Fields

pub view StageForm(study: Frozen<Study>, in_use: Staging?, edit draft: Draft) {
  live entries = @draft.entries else entries_of(in_use)
  live lines = List.filled_by(@entries.size, index => Line { stage: index + 1 })
  live columns = [
    data_table.column("stage", "Stage", sortable: false),
    data_table.column("chillers", "Chillers", has_data: false),
    data_table.column("up", "Up above, kW", has_data: false),
    data_table.column("down", "Down below, kW", has_data: false),
    data_table.actions_column("Remove"),
  ]
  live table = data_table.table(@lines, line => "{line.stage}", @columns)

  // It's over once another table is in use, so that it never takes back another tab's.
  live undo = if @draft.undo?.suggested == in_use { @draft.undo } else { none }

  fn enter(take changed: List<Entry>) {
    @draft.entries = if changed == entries_of(in_use) { none } else { changed }
    @draft.notice = ""
  }

  // A stage that's replaced by none is removed.
  fn replace_stage(stage: Int, entry: Entry?) {
    var changed = @entries
    if entry is some(kept) { changed[stage - 1] = kept } else { changed.remove(stage - 1) }
    enter(changed)
  }

  fn submit() {
    staging = read_entries(@entries, study.duties.size) catch refusal {
      @draft.notice = explain(refusal)
      return
    }

    desk.use_staging(staging)
    @draft = Draft {}
  }

  action fill_in() {
    skip if running

    // The search holds up the page for some seconds, and this lets it say so first.
    @draft.notice = ""
    await sleep(50ms)
    suggested = suggest(study.value, in_use) else {
      @draft.notice =
        "No table was found that saves anything within the limits, so yours is as it was."
      return
    }

    // A suggestion that follows another goes back to what the first replaced.
    way_back = if @undo is some(earlier) and @draft.entries is none {
      Undo { ..earlier, suggested }
    } else {
      Undo { suggested, staging: in_use, entries: @draft.entries }
    }

    desk.use_staging(suggested)
    @draft = Draft { undo: way_back }
  }

  fn take_back() {
    before = copy (@undo else return)
    desk.use_staging(before.staging)
    @draft = Draft { entries: before.entries }
    Window.focus("suggest")
  }

  <form class="panel" id="stage-form" aria-label="Staging table" on.submit={submit()}>
    <hgroup>
      <h2>"Your staging table"</h2>
      <p>
        "The plant steps up to a stage when the load is above its up, "
        "and back out of it when the load is below its down."
      </p>
    </hgroup>
    <data_table.Table table={@table} label="Stages to enter">
      view cell(line, field) {
        if @entries.get(line.stage - 1) is some(entry) {
          <Cell
            log={study.log}
            stage={line.stage}
            entry={entry}
            field={field}
            is_only={@entries.size == 1}
            on.replace={replace_stage(line.stage, value)}
          />
        }
      }
    </data_table.Table>
    <footer>
      <button class="primary">"Replay this table"</button>
      <button
        type="button"
        disabled={@entries.size >= most_stages}
        on.click={enter(@entries + [Entry {}])}
      >
        "Add a stage"
      </button>
      <button
        type="button"
        id="suggest"
        aria-describedby="suggest-hint"
        aria-busy={fill_in.running}
        on.click={fill_in()}
      >
        "Suggest a table"
      </button>
      if @undo is not none {
        <button type="button" class="ghost" on.click={take_back()}>"Undo the suggestion"</button>
      }
    </footer>
    <p class="note" id="stage-status" role="status">
      if not @draft.notice.is_empty() { <strong class="is-rapid">"{@draft.notice} "</strong> }
      if fill_in.running {
        "Trying tables, which takes a few seconds…"
      } else if in_use is none {
        "No table is in use yet."
      } else if @undo is not none and @draft.entries is none {
        "The suggested table is in use."
      } else if @draft.entries is none {
        "This table is in use."
      } else {
        "These changes aren't replayed yet, so the last good table is still in use."
      }
    </p>
    <p class="note" id="suggest-hint">
      "A suggestion makes no more starts than the log, "
      "and leaves at most a quarter of its running time unpriced."
    </p>
  </form>
}

view Cell(log: Log, stage: Int, entry: Entry, field: Text, is_only: Bool, on.replace: Entry?) {
  fn tick(chiller: Int, is_ticked: Bool) {
    others = entry.chillers.without(lineup_of([chiller]))
    on.replace(Entry { ..entry, chillers: if is_ticked { others.plus(chiller) } else { others } })
  }

  match field {
    "stage" => "{stage}"
    "chillers" => {
      <div class="ticks">
        for index, chiller in log.chillers key index {
          <label class="chiller-{index}">
            <input
              type="checkbox"
              aria-label="{chiller.name} in stage {stage}"
              checked={entry.chillers.has(index)}
              on.change={tick(index, checked)}
            />
            {chiller.name}
          </label>
        }
      </div>
    }
    "up" => if stage > 1 {
      <input
        class="load"
        inputmode="numeric"
        aria-label="Stage {stage} up, kW"
        value={entry.up}
        on.input={on.replace(Entry { ..entry, up: value })}
      />
    }
    "down" => if stage > 1 {
      <input
        class="load"
        inputmode="numeric"
        aria-label="Stage {stage} down, kW"
        value={entry.down}
        on.input={on.replace(Entry { ..entry, down: value })}
      />
    }
    else => {
      <button
        type="button"
        class="icon ghost"
        aria-label="Remove stage {stage}"
        disabled={is_only}
        on.click={on.replace(none)}
      >
        <Icon name={icons.x}/>
      </button>
    }
  }
}
