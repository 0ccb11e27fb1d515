// One threshold's switches by load, with a slider to try other setpoints against the same log.
import widgets/range_slider { Range }
import ../charts/histogram { Half, Histogram }
import ../rules/study { Study }
import ../rules/thresholds/replay { Setpoints, ThresholdReplay }
import ../rules/thresholds/threshold { Threshold }
import ../words
import ./parts { Canvas, Key, Ruler }

const kilowatts_a_step = 5

// A common rule of thumb steps up at 90% of the running chillers' rating, and down at 75%.
fn rule_of_thumb(study: Study, threshold: Threshold) -> Range {
  rating = study.history.fleet.capacity(threshold.smaller) / 1000
  Range {
    low: (rating * 75 / 100).round_down(kilowatts_a_step),
    high: (rating * 90 / 100).round_down(kilowatts_a_step),
  }
}

// Setpoints that were kept from an earlier look may be off the chart, if the ratings have changed.
fn first_trial(study: Study, threshold: Threshold, kept: Range?) -> Range {
  if kept is some(range) and F64(range.high) <= Histogram.of(study, threshold).loads.top {
    return range
  }

  rule_of_thumb(study, threshold)
}

pub view Tuner(study: Frozen<Study>, threshold: Threshold, kept: Range?, on.move: Range) {
  var trial = first_trial(study.value, threshold, kept)
  var replay: ThresholdReplay? = none
  var is_stale = true

  live histogram = Histogram.of(study.value, threshold)
  live top = @histogram.loads.top

  task replay_trial {
    restart on @trial, study.settings

    // Replaying a year takes long enough to make the slider stick, so this waits for it to stop.
    @is_stale = true
    await sleep(150ms)
    setpoints = Setpoints { down: @trial.low, up: @trial.high }
    @replay = ThresholdReplay.of(study.value, threshold, setpoints)
    @is_stale = false
  }

  <div class="row">
    <Key swatch="needed">"switches, by the load just before"</Key>
    <Key swatch="undone">"rapid, undone in under {study.settings.min_run_minutes} min"</Key>
    <Key swatch="trial">"between your setpoints"</Key>
    <span class="note end">"The tallest bar is {@histogram.tallest}."</span>
  </div>
  <div class="chart">
    <div class="halves">
      <div
        class="trial"
        style.left="{100.0 * F64(@trial.low) / @top}%"
        style.width="{100.0 * F64(@trial.high - @trial.low) / @top}%"
      ></div>
      <div class="half" id="ups"><Columns half={@histogram.ups} label="Stepped up"/></div>
      <div class="half" id="downs"><Columns half={@histogram.downs} label="Stepped down"/></div>
    </div>
    <Ruler ticks={@histogram.loads.ticks()} is_centered={true}/>
  </div>
  <range_slider.Slider
    aria-label="Setpoints in kilowatts"
    low_label="Step down below"
    high_label="Step up above"
    max={@top.to_int_clamped()}
    step={kilowatts_a_step}
    value={edit @trial}
    on.input={on.move(@trial)}
  />
  <h3 id="trial">
    "What if it stepped up above {@trial.high.with_commas()} kW, "
    "and down below {@trial.low.with_commas()} kW?"
  </h3>
  <dl id="replay" class.is-stale={@is_stale} aria-live="polite">
    if @replay is some(replay) { <Outcome threshold={threshold} replay={replay}/> }
  </dl>
  <p class="note">
    "Drag the slider to try others. The replay takes each step that they call for, and holds it for "
    "{study.settings.min_run_minutes} minutes. It keeps to the log wherever the load, an outage "
    "or an unlearned curve rules out a step or its hold."
  </p>
}

view Columns(half: Half, label: Str) {
  <Canvas label="{label}, by load">
    <path class="all" d={half.all}/>
    <path class="undone" d={half.rapid}/>
  </Canvas>
  <span>{label}</span>
}

view Outcome(threshold: Threshold, replay: ThresholdReplay) {
  saved = replay.kilowatt_hours_saved

  <Change label="Switches" before={threshold.switch_count()} after={replay.switch_count}/>
  <Change label="Rapid switches" before={threshold.rapid_count()} after={replay.rapid_count}/>
  <div>
    <dt>"Electricity"</dt>
    <dd class.is-better={saved >= 0.5} class.is-avoidable={saved <= -0.5}>
      if saved.abs() < 0.5 {
        "no change"
      } else {
        "{words.energy(saved.abs())} {if saved > 0.0 { "less" } else { "more" }}"
      }
    </dd>
  </div>
}

view Change(label: Str, before: Int, after: Int) {
  <div>
    <dt>{label}</dt>
    <dd>
      <span class="muted">"{before.with_commas()} → "</span>
      <span class.is-better={after < before} class.is-rapid={after > before}>
        {after.with_commas()}
      </span>
    </dd>
  </div>
}
