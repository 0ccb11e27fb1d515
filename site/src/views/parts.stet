// Small pieces that several charts share.
import ../charts/axes { Tick }
import ../rules/lineup { Lineup }

// Its contents are drawn in the box of charts/paths. Labels are HTML, so that they aren't
// stretched.
pub view Canvas(label: Str, children: view()) {
  <svg
    class="canvas"
    viewBox="0 0 1000 100"
    preserveAspectRatio="none"
    role="img"
    aria-label={label}
  >
    children()
  </svg>
}

// Grid lines across the nearest positioned box, with their labels to its left.
pub view Levels(ticks: List<Tick>) {
  for index, tick in ticks key index {
    <div class="level" style.bottom="{tick.fraction * 100.0}%" aria-hidden="true">
      <span>{tick.label}</span>
    </div>
  }
}

// Labels under a chart.
pub view Ruler(ticks: List<Tick>, is_centered: Bool = false) {
  <div
    class="ruler"
    class.is-centered={is_centered}
    class.is-crowded={ticks.size > 5}
    aria-hidden="true"
  >
    for index, tick in ticks key index {
      <span style.left="{tick.fraction * 100.0}%">{tick.label}</span>
    }
  </div>
}

pub view Key(swatch: HtmlName, children: view()) {
  <span class="key"><i class={swatch}></i>children()</span>
}

// A square for each chiller, which is filled if it's in the lineup, and then a caption.
pub view Pips(lineup: Lineup, count: Int, children: view()) {
  <span class="captioned">
    <span class="pips" aria-hidden="true">
      for chiller in 0..count {
        <i class="chiller-{chiller}" class.is-on={lineup.has(chiller)}></i>
      }
    </span>
    <span class="caption">children()</span>
  </span>
}
