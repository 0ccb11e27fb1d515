// The sequence's switching thresholds, with the one that hunts most first, and the short runs that
// none of them accounts for.
import widgets/range_slider { Range }
import ../rules/lineup { Lineup }
import ../rules/study { Study }
import ../rules/thresholds/threshold { ShortRuns, Threshold, find_thresholds, median_load }
import ../viewer
import ../words
import ./parts { Pips }
import ./tuner { Tuner }

// The threshold that's chosen, and its setpoints once they've been moved. It goes by its lineups,
// since a change to the settings may reorder the thresholds.
pub type Trial { pair: (Lineup, Lineup), setpoints: Range? = none }

fn pair_of(threshold: Threshold) -> (Lineup, Lineup) { (threshold.smaller, threshold.larger) }

pub view Thresholds(study: Frozen<Study>, edit trial: Trial?) {
  live thresholds = find_thresholds(study.value)
  live chosen =
    @thresholds.first_where(each => @trial?.pair == pair_of(each)) else @thresholds.first()

  <Cycling study={study} thresholds={@thresholds}/>
  if @chosen is some(threshold) {
    pair = pair_of(threshold)
    <div class="layout">
      <div class="choices" id="thresholds" role="group" aria-label="Thresholds">
        for index, each in @thresholds key index {
          <button
            class="plain"
            aria-pressed={pair_of(each) == pair}
            on.click={if pair_of(each) != pair { @trial = Trial { pair: pair_of(each) } }}
          >
            <Caption study={study} threshold={each}/>
          </button>
        }
      </div>
      <section class="panel" aria-label="The chosen threshold">
        <Diagnosis study={study} threshold={threshold}/>
        <Tuner
          key={pair}
          study={study}
          threshold={threshold}
          kept={if @trial?.pair == pair { @trial?.setpoints } else { none }}
          on.move={@trial = Trial { pair, setpoints: value }}
        />
      </section>
    </div>
  } else {
    <p class="empty">
      "The plant never stepped both up and down between the same two combinations."
    </p>
  }
}

view Cycling(study: Frozen<Study>, thresholds: List<Threshold>) {
  live short_runs =
    List.filled_by(study.duties.size, chiller => ShortRuns.of(study.value, thresholds, chiller))

  if @short_runs.any(runs => runs.from_rest > 0) {
    <ul class="panel cycling" id="cycling" aria-label="Short runs from a stopped plant">
      for chiller, runs in @short_runs key chiller {
        if runs.from_rest == 0 { continue }
        <li class="chiller-{chiller}">
          <strong>{study.log.chillers[chiller].name}</strong>
          " made {runs.from_rest.with_noun("short run")} from a stopped plant."
        </li>
      }
    </ul>
  }
  if @short_runs.any(runs => not runs.others.is_empty()) {
    <ul class="panel cycling" id="other-runs" aria-label="Other short runs">
      for chiller, runs in @short_runs key chiller {
        if runs.others.is_empty() { continue }
        <li class="chiller-{chiller}">
          <strong>{study.log.chillers[chiller].name}</strong>
          " made {runs.others.size.with_noun("other short run")}"
          if runs.typical_load() is some(load) { ", typically at {words.kilowatts(load)}" }
          "."
        </li>
      }
    </ul>
  }
}

view Caption(study: Frozen<Study>, threshold: Threshold) {
  <span class="pair">
    <Pips lineup={threshold.smaller} count={study.duties.size}>
      {words.lineup(study.log, threshold.smaller)}
    </Pips>
    <Pips lineup={threshold.larger} count={study.duties.size}>
      {words.lineup(study.log, threshold.larger)}
    </Pips>
  </span>
  <span class="counts">
    <span>{threshold.switch_count().with_noun("switch", "switches")}</span>
    <span class.is-rapid={threshold.is_hunting()}>
      "{threshold.rapid_count().with_commas()} rapid"
    </span>
  </span>
}

view Diagnosis(study: Frozen<Study>, threshold: Threshold) {
  (up, down) = (median_load(threshold.ups), median_load(threshold.downs))

  <header>
    <hgroup>
      <h2>
        "{words.lineup(study.log, threshold.smaller)} ⇄ {words.lineup(study.log, threshold.larger)} "
        if threshold.is_hunting() {
          <span class="badge danger">"Hunts"</span>
        } else {
          <span class="badge success">"Steady"</span>
        }
      </h2>
      <p id="diagnosis">
        "It typically steps up at {words.kilowatts(up)} and back down at {words.kilowatts(down)}. "
        "Of {threshold.switch_count().with_commas()} switches, {threshold.rapid_count().with_commas()} "
        if threshold.rapid_count() == 1 { "was" } else { "were" }
        " undone in under {study.settings.min_run_minutes} minutes."
      </p>
    </hgroup>
    if threshold.worst_moment(study.value) is some(at) {
      <button class="small" on.click={viewer.visit(study.log, at, :day)}>
        "See its worst day"
      </button>
    }
  </header>
}
