// What has been learned about each chiller, and where nothing has.
import ../charts/efficiency {
  Curves, band_label, cell_count, coverage, efficiency_range, learned_bands, load_ticks,
  overall_efficiency, shade_count,
}
import ../rules/curve { Band, fewest_readings, step_count }
import ../rules/study { Study }
import ../words
import ./parts { Canvas, Key, Levels, Ruler }

pub view Chillers(study: Frozen<Study>) {
  var picked: Band? = none

  live range = efficiency_range(study.value)
  live bands = learned_bands(study.value)
  live band = @bands.first_where(each => @picked == each)
    else @bands.max_by(each => cell_count(study.value, each))

  if @band is some(band) {
    <section class="panel" id="curves" aria-label="Efficiency">
      <header>
        <hgroup>
          <h2>"Cooling delivered for each unit of electricity"</h2>
          <p>
            "Higher is better. Faint dots are readings, "
            "and bold ones are what a chiller is credited with."
          </p>
        </hgroup>
        <div class="bands">
          <span class="note">"Condenser water"</span>
          <div class="segmented" role="group" aria-label="Condenser water">
            for each in @bands {
              <button class="small" aria-pressed={each == band} on.click={@picked = each}>
                {band_label(each)}
              </button>
            }
          </div>
        </div>
      </header>
      <CurvePlot study={study} band={band}/>
    </section>
  } else {
    <p class="empty">
      "Nothing has been learned yet. "
      "A chiller has to run steadily for {fewest_readings} readings at a similar load."
    </p>
  }
  <div class="cards">
    for chiller in 0..study.duties.size { <Card study={study} chiller={chiller} bands={@bands}/> }
  </div>
  if not @bands.is_empty() {
    <p class="note" id="shading">
      "The maps show the loads and weather at which each chiller was seen, from an efficiency of "
      "{@range.0.to_fixed(1)} (faint) to {@range.1.to_fixed(1)} (bold). A blank earns no credit."
    </p>
  }
}

view CurvePlot(study: Frozen<Study>, band: Band) {
  live curves = Curves.of(study.value, band)

  <div class="row">
    for index, chiller in study.log.chillers key index {
      <span class="chiller-{index}"><Key swatch="own">{chiller.name}</Key></span>
    }
  </div>
  <div class="frame">
    <div class="plot">
      <Levels ticks={@curves.scale.ticks()}/>
      <Canvas label="Each chiller's efficiency against its load, at {band_label(band)}">
        for chiller, trace in @curves.traces key chiller {
          <g class="chiller-{chiller}">
            <path class="readings" d={trace.readings}/>
            <path class="line" d={trace.line}/>
            <path class="cells" d={trace.cells}/>
          </g>
        }
      </Canvas>
    </div>
    <Ruler ticks={load_ticks()} is_centered={true}/>
    <p class="note axis">"Load, as a share of the chiller's rating"</p>
  </div>
}

view Card(study: Frozen<Study>, chiller: Int, bands: List<Band>) {
  live duty = study.duties[chiller]
  live minutes = @duty.running.between(0, study.size()) * study.log.interval
  live short_runs = study.short_runs_in(chiller, 0, study.size()).size
  live efficiency = overall_efficiency(study.value, chiller)

  <section class="panel chiller-card chiller-{chiller}">
    <h2>
      {study.log.chillers[chiller].name}
      <span class="note">"rated {words.kilowatts(study.settings.capacities[chiller])}"</span>
    </h2>
    <dl>
      <div><dt>"Ran"</dt><dd>{words.duration(@minutes)}</dd></div>
      <div><dt>"Starts"</dt><dd>{@duty.runs.size.with_commas()}</dd></div>
      <div>
        <dt>"Short"</dt><dd class.is-rapid={@short_runs > 0}>{@short_runs.with_commas()}</dd>
      </div>
      <div><dt>"Efficiency"</dt><dd>{@efficiency?.to_fixed(2) else "unknown"}</dd></div>
    </dl>
    if not bands.is_empty() {
      <Coverage study={study} chiller={chiller} bands={bands}/>
    }
  </section>
}

view Coverage(study: Frozen<Study>, chiller: Int, bands: List<Band>) {
  <div class="coverage">
    <ol aria-hidden="true">
      for band in bands.reversed() { <li>{band_label(band)}</li> }
    </ol>
    <svg
      viewBox="0 0 {step_count} {bands.size}"
      preserveAspectRatio="none"
      role="img"
      aria-label="The loads and weather in which it was seen"
    >
      for patch in coverage(study.value, chiller) key patch.shade {
        <path d={patch.path} opacity={F64(patch.shade) / F64(shade_count)}/>
      }
    </svg>
    <span></span>
    <Ruler ticks={load_ticks()} is_centered={true}/>
  </div>
}
