// The sequence's switching thresholds, with the one that hunts most first, and the short runs that
// none of them accounts for.
import widgets/range_slider { Range }
import ../rules/lineup { Lineup }
import ../rules/study { Study }
import ../rules/thresholds/short_runs { ShortRuns }
import ../rules/thresholds/threshold { Threshold, find_thresholds, median_load }
import ../viewer
import ../words
import ./parts { Pips }
import ./tuner { Tuner }

// The threshold that's chosen, and its setpoints once they've been moved. It goes by its lineups,
// since a change to the settings may reorder the thresholds.
pub type Trial { pair: (Lineup, Lineup), setpoints: Range? = none }

fn pair_of(threshold: Threshold) -> (Lineup, Lineup) { (threshold.smaller, threshold.larger) }

pub view Thresholds(study: Frozen<Study>, edit trial: Trial?) {
  live thresholds = find_thresholds(study.value)
  live chosen =
    @thresholds.first_where(each => @trial?.pair == pair_of(each)) else @thresholds.first()

  <UnexplainedRuns study={study} thresholds={@thresholds}/>
  if @chosen is some(threshold) {
    pair = pair_of(threshold)
    <div class="layout">
      <div class="choices" id="thresholds" role="group" aria-label="Thresholds">
        for index, each in @thresholds key index {
          <button
            class="plain"
            aria-pressed={pair_of(each) == pair}
            on.click={if pair_of(each) != pair { @trial = Trial { pair: pair_of(each) } }}
          >
            <Caption study={study} threshold={each}/>
          </button>
        }
      </div>
      <section class="panel" aria-label="The chosen threshold">
        <Diagnosis study={study} threshold={threshold}/>
        <Tuner
          key={pair}
          study={study}
          threshold={threshold}
          kept={if @trial?.pair == pair { @trial?.setpoints } else { none }}
          on.move={@trial = Trial { pair, setpoints: value }}
        />
      </section>
    </div>
  } else {
    <p class="empty">
      "The plant never stepped both up and down between the same two combinations."
    </p>
  }
}

// The short runs that no threshold's rapid switches account for.
view UnexplainedRuns(study: Frozen<Study>, thresholds: List<Threshold>) {
  live short_runs =
    List.filled_by(study.duties.size, chiller => ShortRuns.of(study.value, thresholds, chiller))

  <RunList
    id="from-stopped-plant"
    label="Short runs from a stopped plant"
    study={study}
    phrases={@short_runs.map(describe_from_stopped_plant)}
  />
  <RunList
    id="other-runs"
    label="Other short runs"
    study={study}
    phrases={@short_runs.map(describe_others)}
  />
}

fn describe_from_stopped_plant(runs: ShortRuns) -> Text? {
  if runs.from_stopped_plant == 0 { return none }
  "{runs.from_stopped_plant.with_noun("short run")} from a stopped plant"
}

fn describe_others(runs: ShortRuns) -> Text? {
  if runs.others.is_empty() { return none }
  count = runs.others.size.with_noun("other short run")
  load = runs.typical_load() else return count
  "{count}, typically at {words.kilowatts(load)}"
}

// There's a phrase for each chiller, which is none if it made no such runs.
view RunList(id: Literal, label: Str, study: Frozen<Study>, phrases: List<Text?>) {
  if phrases.any(phrase => phrase is not none) {
    <ul class="panel short-runs" id={id} aria-label={label}>
      for chiller, phrase in phrases key chiller {
        runs = phrase else continue
        <li class="chiller-{chiller}">
          <strong>{study.log.chillers[chiller].name}</strong>" made {runs}."
        </li>
      }
    </ul>
  }
}

view Caption(study: Frozen<Study>, threshold: Threshold) {
  <span class="pair">
    <Pips lineup={threshold.smaller} count={study.duties.size}>
      {words.lineup(study.log, threshold.smaller)}
    </Pips>
    <Pips lineup={threshold.larger} count={study.duties.size}>
      {words.lineup(study.log, threshold.larger)}
    </Pips>
  </span>
  <span class="counts">
    <span>{threshold.switch_count().with_noun("switch", "switches")}</span>
    <span class.is-rapid={threshold.is_hunting()}>
      "{threshold.rapid_count().with_commas()} rapid"
    </span>
  </span>
}

view Diagnosis(study: Frozen<Study>, threshold: Threshold) {
  (up, down) = (median_load(threshold.ups), median_load(threshold.downs))

  <header>
    <hgroup>
      <h2>
        "{words.lineup(study.log, threshold.smaller)} ⇄ {words.lineup(study.log, threshold.larger)} "
        if threshold.is_hunting() {
          <span class="badge danger">"Hunts"</span>
        } else {
          <span class="badge success">"Steady"</span>
        }
      </h2>
      <p id="diagnosis">
        "It typically steps up at {words.kilowatts(up)} and back down at {words.kilowatts(down)}. "
        "Of {threshold.switch_count().with_commas()} switches, {threshold.rapid_count().with_commas()} "
        if threshold.rapid_count() == 1 { "was" } else { "were" }
        " undone in under {study.settings.min_run_minutes} minutes."
      </p>
    </hgroup>
    if threshold.worst_moment(study.value) is some(at) {
      <button class="small" on.click={viewer.visit(study.log, at, :day)}>
        "See its worst day"
      </button>
    }
  </header>
}
