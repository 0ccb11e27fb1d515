// One reading in full: what ran, what else could have, and why the rest could not.
import icons { Icon }
import ../charts/span { Zoom }
import ../rules/alternative/comparison { Choice, Comparison, Finding, RuledOut }
import ../rules/log { Log }
import ../rules/study { Study }
import ../viewer
import ../words
import ./parts { Pips }

pub view Inspector(study: Frozen<Study>) {
  live at = viewer.inspected
  live comparison = Comparison.at(study.value, @at)

  <section class="panel" id="inspector" aria-label="The chosen reading">
    <Heading study={study}/>
    <Facts study={study} at={@at}/>
    <p id="finding">{explain(study.log, @comparison.finding)}</p>
    <div class="lists" tabindex="0" role="group" aria-label="Combinations">
      if @comparison.choices.last() is some(hungriest) {
        <ol id="choices">
          for choice in @comparison.choices key u8(choice.lineup) {
            <ChoiceRow study={study} at={@at} choice={choice} most={hungriest.power}/>
          }
        </ol>
        <p class="note">"What ran is given at the lower of its meters and its curves."</p>
      }
      <Exclusions log={study.log} ruled_out={@comparison.ruled_out}/>
    </div>
    <footer>
      <StartButton study={study} target={study.previous_start(viewer.chosen)}>
        "Previous start"
      </StartButton>
      <StartButton study={study} target={study.next_start(viewer.chosen)}>"Next start"</StartButton>
    </footer>
  </section>
}

view Heading(study: Frozen<Study>) {
  <header>
    <h2>{words.moment(study.log.minute_at(viewer.inspected))}</h2>
    <div>
      <button
        class="icon ghost small"
        aria-label="Previous reading"
        data-tip="Previous reading"
        disabled={viewer.chosen == 0}
        on.click={viewer.choose(study.log, viewer.chosen - 1)}
      >
        <Icon name={icons.chevron_left}/>
      </button>
      <button
        class="icon ghost small"
        aria-label="Next reading"
        data-tip="Next reading"
        disabled={viewer.chosen == study.size() - 1}
        on.click={viewer.choose(study.log, viewer.chosen + 1)}
      >
        <Icon name={icons.chevron_right}/>
      </button>
    </div>
  </header>
}

view Facts(study: Frozen<Study>, at: Int) {
  snapshot = study.history.snapshots[at] else return

  <dl id="facts">
    <div><dt>"Cooling"</dt><dd>{words.kilowatts(snapshot.demand.load)}</dd></div>
    <div><dt>"Metered"</dt><dd>{words.kilowatts(snapshot.metered)}</dd></div>
    if study.log.condenser[at] is some(degrees) {
      <div><dt>"Condenser"</dt><dd>"{degrees.to_fixed(1)} °C"</dd></div>
    }
  </dl>
}

view ChoiceRow(study: Frozen<Study>, at: Int, choice: Choice, most: Int) {
  is_running = study.history.snapshots[at]?.running == choice.lineup
  is_planned = not is_running and study.plan.lineups[at] == choice.lineup

  <li class.ran={is_running} class.planned={is_planned}>
    <span class="fill" style.width="{100.0 * F64(choice.power) / F64(max(most, 1))}%"></span>
    <Pips lineup={choice.lineup} count={study.duties.size}>
      {words.lineup(study.log, choice.lineup)}
    </Pips>
    if is_running { <b>"ran"</b> }
    if is_planned { <b>"instead"</b> }
    <span class="power">{words.kilowatts(choice.power)}</span>
  </li>
}

view Exclusions(log: Log, ruled_out: List<RuledOut>) {
  if ruled_out.is_empty() { return }
  <h3>"Ruled out, at this load and weather"</h3>
  <ul id="ruled-out">
    for each in ruled_out key u8(each.lineup) {
      <li>
        <Pips lineup={each.lineup} count={log.chillers.size}>
          <span class="sr-only">"{words.lineup(log, each.lineup)}: "</span>
          match each.verdict {
            :out(chiller) => "{log.chillers[chiller].name} is out of service"
            :unobserved(chiller) => "{log.chillers[chiller].name} not learned at its share"
            else => "Too small for the load"
          }
        </Pips>
      </li>
    }
  </ul>
}

view StartButton(study: Frozen<Study>, target: Int?, children: view()) {
  <button
    class="small"
    disabled={target is none}
    on.click={if target is some(start) { viewer.zoom_to(study.log, start, Zoom.hours) }}
  >
    children()
  </button>
}

fn explain(log: Log, finding: Finding) -> Text {
  match finding {
    :gap => "Readings are missing here, so nothing is compared."
    :stopped => "No chiller was running."
    :faulty => "A running chiller's readings can't be right, so nothing is compared."
    :best => "Nothing that's allowed would have drawn less."
    :fleeting(lineup) => {
      "{words.lineup(log, lineup)} would draw less, but a change wouldn't pay or could cut a run short."
    }
    :avoidable(lineup, watts) => {
      "{words.lineup(log, lineup)} would have drawn {words.kilowatts(watts)} less."
    }
    :holding(lineup, watts) => {
      "The alternative holds {words.lineup(log, lineup)} here, at {words.kilowatts(watts)} more."
    }
  }
}
