// A staging table to enter, and what it would have done with the log.
import browser
import fields
import extra/data_table
import ../desk
import ../files/report { replay_csv }
import ../rules/staging/replay { StagingReplay }
import ../rules/staging/stages { Staging }
import ../rules/study { Study }
import ../words
import ./parts { Pips }
import ./stage_chart { StageChart }
import ./stage_form { Draft, StageForm }

pub view StagingView(study: Frozen<Study>, edit draft: Draft) {
  live replay = desk.staging.map(staging => Frozen.of(StagingReplay.of(study.value, staging)))

  <div class="with-aside">
    <StageForm study={study} in_use={desk.staging} draft={edit @draft}/>
    <section class="panel" aria-label="What it would have done">
      <h2>"What it would have done"</h2>
      if @replay is some(replay) {
        <Outcome study={study} replay={replay}/>
      } else {
        <p class="note">"Enter a table to see its energy and its starts beside the log's."</p>
      }
    </section>
  </div>
  <StageChart study={study} stages={desk.staging?.stages else []}/>
  if desk.staging is some(staging) and @replay is some(replay) {
    <div class="with-aside">
      <ByStage study={study} staging={staging} replay={replay}/>
      <ByChiller study={study} replay={replay}/>
    </div>
  }
}

view Outcome(study: Frozen<Study>, replay: Frozen<StagingReplay>) {
  <dl id="outcome">
    <div>
      <dt>"Net energy, against the log"</dt>
      <dd><Net kilowatt_hours={study.log.kilowatt_hours(replay.saved())}/></dd>
    </div>
    <div>
      <dt>"Unpriced"</dt>
      <dd>{words.exact_duration(replay.unpriced() * study.log.interval)}</dd>
    </div>
    <div>
      <dt>"Starts"</dt>
      <dd>
        "{replay.starts.sum().with_commas()} "
        <span class="muted">
          "to the log's {study.tally(0, study.size()).starts.with_commas()}"
        </span>
      </dd>
    </div>
  </dl>
  if replay.shortfall > 0 {
    <p class="alert warning" id="shortfall">
      "For {words.exact_duration(replay.shortfall * study.log.interval)}, "
      "the ratings of all the available chillers fell short of the load."
    </p>
  }
  <p class="note">
    "Unpriced time counts neither way. There the reading was faulty, the ratings fell short, "
    "or a chiller wasn't learned at its share."
  </p>
  <button
    on.click={Files.download(File([replay_csv(study.value, replay.value)], "staging-replay.csv"))}
  >
    "Download the replay"
  </button>
}

view Net(kilowatt_hours: F64) {
  <span class.is-better={kilowatt_hours > 0.0} class.is-avoidable={kilowatt_hours < 0.0}>
    {words.saving(kilowatt_hours)}
  </span>
}

data StageLine { stage: Int, minutes: Int, saved: F64, unpriced: Int }
StageLine is fields.Fields

view ByStage(study: Frozen<Study>, staging: Staging, replay: Frozen<StagingReplay>) {
  live lines = List.filled_by(replay.accounts.size, stage => {
    account = replay.accounts[stage]
    StageLine {
      stage,
      minutes: account.readings * study.log.interval,
      saved: study.log.kilowatt_hours(account.saved),
      unpriced: account.unpriced * study.log.interval,
    }
  })

  live columns = [
    data_table.column("stage", "Stage"),
    data_table.column("chillers", "Chillers", has_data: false),
    data_table.column("minutes", "Time"),
    data_table.column("saved", "Net energy"),
    data_table.column("unpriced", "Unpriced"),
  ]
  live table = data_table.table(@lines, line => "{line.stage}", @columns)

  <section class="panel" id="by-stage" aria-label="Each stage">
    <hgroup>
      <h2>"Each stage"</h2>
      <p>"One with much unpriced time needs a trial run. Stage 0 is the stopped plant."</p>
    </hgroup>
    <data_table.Table table={@table} label="Figures by stage">
      view cell(line, field) {
        match field {
          "stage" => "{line.stage}"
          "chillers" => if line.stage <= staging.stages.size {
            chillers = staging.chillers_at(line.stage)
            <Pips lineup={chillers} count={study.duties.size}>
              {words.lineup(study.log, chillers)}
            </Pips>
          }
          "minutes" => "{words.exact_duration(line.minutes)}"
          "saved" => <Net kilowatt_hours={line.saved}/>
          else => "{words.exact_duration(line.unpriced)}"
        }
      }
    </data_table.Table>
  </section>
}

data ChillerLine { index: Int, name: Text, replayed: Int, logged: Int }
ChillerLine is fields.Fields

view ByChiller(study: Frozen<Study>, replay: Frozen<StagingReplay>) {
  live lines = List.filled_by(replay.starts.size, index => ChillerLine {
    index,
    name: study.log.chillers[index].name,
    replayed: replay.starts[index],
    logged: study.duties[index].runs.size,
  })

  live columns = [
    data_table.column("name", "Chiller"),
    data_table.column("replayed", "Replay"),
    data_table.column("logged", "Log"),
  ]
  live table = data_table.table(@lines, line => "{line.index}", @columns)

  <section class="panel" id="by-chiller" aria-label="Each chiller's starts">
    <h2>"Each chiller's starts"</h2>
    <data_table.Table table={@table} label="Starts by chiller" cards={false}/>
  </section>
}
