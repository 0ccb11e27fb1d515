// A table's stages and deadbands, drawn over the hours that the log spent at each load.
import ../charts/ladder { Ladder }
import ../rules/staging/stages { Stage }
import ../rules/study { Study }
import ../words
import ./parts { Canvas, Key, Levels, Ruler }

pub view StageChart(study: Frozen<Study>, stages: List<Stage>) {
  live ladder = Ladder.of(study.value, stages)

  <section class="panel" id="ladder" aria-label="Stages and loads">
    <header>
      <h2>"Stages and loads"</h2>
      <div class="row">
        <Key swatch="needed">"the log's running hours, for each {@ladder.column_kilowatts} kW"</Key>
        <Key swatch="cooling">"where a stage can hold"</Key>
        <Key swatch="trial">"deadband"</Key>
      </div>
    </header>
    <div class="frame">
      <div class="layers">
        for index, reach in @ladder.deadbands key index {
          <div
            class="deadband"
            style.left="{100.0 * reach.left}%"
            style.width="{100.0 * (reach.right - reach.left)}%"
          ></div>
        }
        <ol>
          for index, reach in @ladder.stages key index {
            stage = stages.get(index) else continue
            <li>
              <span
                class="name"
                class.is-late={reach.left > 0.5}
                style.--left="{100.0 * reach.left}%"
                style.--right="{100.0 * reach.right}%"
              >
                <strong>"Stage {index + 1}"</strong>
                ": {words.lineup(study.log, stage.chillers)}"
                if reach.left == 1.0 { ", off the chart" }
              </span>
              <i
                style.left="{100.0 * reach.left}%"
                style.width="{100.0 * (reach.right - reach.left)}%"
              ></i>
            </li>
          }
        </ol>
        <div class="plot">
          <Levels ticks={@ladder.hours.ticks()}/>
          <Canvas label="The log's running hours at each load"><path d={@ladder.columns}/></Canvas>
        </div>
      </div>
      <Ruler ticks={@ladder.loads.ticks()} is_centered={true}/>
    </div>
    <p class="note axis">"Plant load, kW"</p>
  </section>
}
