// The verdict on the whole log, at the top of the page.
import ../desk { Opened }
import ../rules/history { best_efficiency_percent }
import ../viewer
import ../words

pub view Summary(opened: Opened) {
  study = opened.study
  tally = study.tally(0, study.size())
  title = match opened.source {
    :sample => Text("Sample: a simulated office tower")
    :file(name) => name
  }

  <section class="summary" aria-label="Summary">
    <hgroup>
      <p id="source">
        "{title} · {words.period(study.log.minute_at(0), study.log.minute_at(study.size()))}"
      </p>
      <h2 id="verdict">
        if tally.avoidable >= 0.5 {
          "A different combination of chillers would have used "
          <mark>"{words.energy(tally.avoidable)} less"</mark>
        } else {
          "No combination that this log can vouch for would have used less"
        }
      </h2>
    </hgroup>
    <dl id="totals">
      <Figure label="Cooling delivered" figure={words.energy(tally.cooling)}>
        if tally.missing_minutes == 0 {
          "with no gaps"
        } else {
          "{words.duration(tally.missing_minutes)} of gaps left out"
        }
      </Figure>
      <Figure label="Electricity used" figure={words.energy(tally.electricity)}>
        <span class="is-avoidable">
          "{words.percent(tally.avoidable, tally.electricity)} avoidable"
        </span>
      </Figure>
      <Figure label="Starts" figure={tally.starts.with_commas()}>
        <span class.is-rapid={tally.short_runs > 0}>
          "{tally.short_runs.with_commas()} ran under {study.settings.min_run_minutes} min"
        </span>
      </Figure>
    </dl>
  </section>
  if study.settings.are_capacities_guessed {
    <p class="alert warning" id="guessed">
      <span>
        "The chillers' ratings are only guessed from their readings, "
        "and they decide how a load is shared. "
        <button class="link" on.click={viewer.select_tab(:plant)}>
          "Check the ratings and add outages"
        </button>
      </span>
    </p>
  }
  for index, chiller in study.log.chillers key index {
    minutes = study.disputed_minutes(index)
    if minutes == 0 { continue }
    <p class="alert warning disputed">
      "For {words.duration(minutes)}, the meter of {chiller.name} read standby while its water showed "
      "cooling, so that's left as a gap. If it was really stopped, raise “Cooling while stopped” "
      "under Plant."
    </p>
  }
  for index, chiller in study.log.chillers key index {
    minutes = study.overstated_minutes(index)
    if minutes == 0 { continue }
    <p class="alert warning overstated">
      "For {words.duration(minutes)}, the water of {chiller.name} showed more cooling than its rating, "
      "and over {best_efficiency_percent / 100} times its power, so that's left as a gap. "
      "Its flow meter may be stuck."
    </p>
  }
  if not opened.notes.is_empty() {
    <ul class="notes note" aria-label="Notes on this file">
      for index, note in opened.notes key index { <li>{note.text()}</li> }
    </ul>
  }
}

view Figure(label: Str, figure: Str, children: view()) {
  <div>
    <dt>{label}</dt>
    <dd class="figure">{figure}</dd>
    <dd>children()</dd>
  </div>
}
