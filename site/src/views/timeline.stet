// The load, the electricity and each chiller's running, over a span that can be zoomed and dragged.
import ../charts/axes { time_ticks }
import ../charts/bars { readings_a_bar }
import ../charts/picture { Lane, LoadChart, Picture, PowerChart }
import ../charts/span { Span, Zoom }
import ../rules/study { Study }
import ../viewer
import ../words
import ./parts { Canvas, Key, Levels, Ruler }
import ./touchpad { Touchpad }

pub view Timeline(study: Frozen<Study>) {
  live picture = Picture.of(study.value, viewer.span)
  live bar_minutes = readings_a_bar(study.log, viewer.span) * study.log.interval

  <section class="panel" id="timeline" aria-label="Timeline">
    <Heading study={study}/>
    <div class="plots">
      <LoadPlot chart={@picture.load} gaps={@picture.gaps}/>
      <PowerPlot chart={@picture.power} gaps={@picture.gaps}/>
      <h3>
        "Running"
        <Key swatch="planned">"underlined where the alternative runs it"</Key>
        <Key swatch="start">"start"</Key>
        <Key swatch="rapid">"ran under {study.settings.min_run_minutes} min"</Key>
        <Key swatch="outage">"out of service"</Key>
      </h3>
      for chiller, lane in @picture.lanes key chiller {
        <LanePlot chiller={chiller} name={study.log.chillers[chiller].name} lane={lane}/>
      }
      <Ruler ticks={time_ticks(study.log, viewer.span)}/>
      <Touchpad study={study}/>
    </div>
    <p class="note">
      if @bar_minutes > study.log.interval {
        "Each step is the mean of {words.duration(@bar_minutes)}. "
      }
      "Drag to move. Double-click, pinch or hold Ctrl and scroll to zoom."
    </p>
  </section>
}

view Heading(study: Frozen<Study>) {
  live span = viewer.span
  live tally = study.tally(@span.first(), @span.end())
  live current_zoom =
    Zoom.all.first_where(zoom => Span.around(study.log, viewer.point_of_interest(), zoom) == @span)

  <header>
    <hgroup>
      <h2 id="period">
        {words.period(study.log.minute_at(@span.first()), study.log.minute_at(@span.end()))}
      </h2>
      <p id="in-view">
        <strong class="is-avoidable">"{words.energy(@tally.avoidable)} avoidable"</strong>
        " of {words.energy(@tally.electricity)} · {@tally.starts.with_noun("start")}, "
        "{@tally.short_runs.with_commas()} short"
      </p>
    </hgroup>
    <div class="segmented" role="group" aria-label="Zoom">
      for zoom in Zoom.all {
        <button
          class="small"
          aria-pressed={@current_zoom == zoom}
          on.click={viewer.zoom_to(study.log, viewer.point_of_interest(), zoom)}
        >
          {zoom.label}
        </button>
      }
    </div>
  </header>
}

view LoadPlot(chart: LoadChart, gaps: Text) {
  <h3>
    "Cooling, kW"
    <Key swatch="cooling">"delivered"</Key>
    <Key swatch="capacity">"capacity running"</Key>
    if not gaps.is_empty() { <Key swatch="gap">"no data"</Key> }
  </h3>
  <div class="plot" id="load">
    <Levels ticks={chart.scale.ticks()}/>
    <Canvas label="The cooling delivered, and the capacity of the chillers that were running">
      <path class="gap" d={gaps}/>
      <path class="cooling" d={chart.load}/>
      <path class="capacity" d={chart.capacity}/>
    </Canvas>
  </div>
}

view PowerPlot(chart: PowerChart, gaps: Text) {
  <h3>
    "Electricity, kW"
    <Key swatch="needed">"needed"</Key>
    <Key swatch="avoidable">"avoidable"</Key>
    if not chart.extra.is_empty() { <Key swatch="extra">"the alternative draws more"</Key> }
  </h3>
  <div class="plot tall" id="power">
    <Levels ticks={chart.scale.ticks()}/>
    <Canvas label="The electricity used, with the avoidable part shaded">
      <path class="gap" d={gaps}/>
      <path class="needed" d={chart.needed}/>
      <path class="avoidable" d={chart.avoidable}/>
      <path class="extra" d={chart.extra}/>
    </Canvas>
  </div>
}

// With many more starts than this in a lane, their marks would hide it.
const most_start_marks = 120

view LanePlot(chiller: Int, name: Text, lane: Lane) {
  <div class="lane chiller-{chiller}">
    <span class="name" data-tip={name}><bdi>{name}</bdi></span>
    <div class="logged">
      <div class="hatched">
        <Canvas label="When {name} was out of service">
          <path class="outage" d={lane.outages}/>
        </Canvas>
      </div>
      <Canvas label="When {name} ran, with {lane.start_count.with_noun("start")}">
        <path class="gap" d={lane.unknown}/>
        <path class="running" d={lane.running}/>
        if lane.start_count <= most_start_marks { <path class="starts" d={lane.starts}/> }
        <path class="short-starts" d={lane.short_starts}/>
      </Canvas>
    </div>
    <div class="alternative">
      <Canvas label="When {name} runs in the alternative">
        <path class="planned" d={lane.planned}/>
      </Canvas>
    </div>
  </div>
}
