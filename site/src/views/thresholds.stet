// The sequence's switching thresholds, with the one that hunts most first, and the chillers that
// cycle from a stopped plant.
import ../rules/study { Study }
import ../rules/thresholds { Threshold, find_thresholds, median_load, short_runs_from_rest }
import ../viewer
import ../words
import ./parts { Pips }
import ./tuner { Tuner }

pub view Thresholds(study: Frozen<Study>) {
  var picked = 0

  live thresholds = find_thresholds(study.value)

  <Cycling study={study}/>
  if @thresholds.get(@picked) is some(threshold) {
    <div class="layout">
      <div class="choices" id="thresholds" role="group" aria-label="Thresholds">
        for index, each in @thresholds key index {
          <button class="plain" aria-pressed={index == @picked} on.click={@picked = index}>
            <Caption study={study} threshold={each}/>
          </button>
        }
      </div>
      <section class="panel" aria-label="The chosen threshold">
        <Diagnosis study={study} threshold={threshold}/>
        <Tuner key={@picked} study={study} threshold={threshold}/>
      </section>
    </div>
  } else {
    <p class="empty">
      "The plant never stepped both up and down between the same two combinations."
    </p>
  }
}

view Cycling(study: Frozen<Study>) {
  live counts =
    List.filled_by(study.duties.size, chiller => short_runs_from_rest(study.value, chiller))

  if @counts.any(count => count > 0) {
    <ul class="panel" id="cycling" aria-label="Short runs from a stopped plant">
      for chiller, count in @counts key chiller {
        if count == 0 { continue }
        <li class="chiller-{chiller}">
          <strong>{study.log.chillers[chiller].name}</strong>
          " made {count.with_noun("short run")} from a stopped plant."
        </li>
      }
    </ul>
  }
}

view Caption(study: Frozen<Study>, threshold: Threshold) {
  <span class="pair">
    <Pips lineup={threshold.smaller} count={study.duties.size}>
      {words.lineup(study.log, threshold.smaller)}
    </Pips>
    <Pips lineup={threshold.larger} count={study.duties.size}>
      {words.lineup(study.log, threshold.larger)}
    </Pips>
  </span>
  <span class="counts">
    <span>{threshold.switch_count().with_noun("switch", "switches")}</span>
    <span class.is-rapid={threshold.is_hunting()}>
      "{threshold.rapid_count().with_commas()} rapid"
    </span>
  </span>
}

view Diagnosis(study: Frozen<Study>, threshold: Threshold) {
  (up, down) = (median_load(threshold.ups), median_load(threshold.downs))

  <header>
    <hgroup>
      <h2>
        "{words.lineup(study.log, threshold.smaller)} ⇄ {words.lineup(study.log, threshold.larger)} "
        if threshold.is_hunting() {
          <span class="badge danger">"Hunts"</span>
        } else {
          <span class="badge success">"Steady"</span>
        }
      </h2>
      <p id="diagnosis">
        "It typically steps up at {words.kilowatts(up)} and back down at {words.kilowatts(down)}. "
        "Of {threshold.switch_count().with_commas()} switches, {threshold.rapid_count().with_commas()} "
        if threshold.rapid_count() == 1 { "was" } else { "were" }
        " undone in under {study.settings.min_run_minutes} minutes."
      </p>
    </hgroup>
    if threshold.worst_moment(study.value) is some(at) {
      <button class="small" on.click={viewer.visit(study.log, at, :day)}>
        "See its worst day"
      </button>
    }
  </header>
}
