// Every hour of the log at a glance, which is also a map for the timeline.
import ../charts/axes { Tick, day_ticks }
import ../charts/calendar { Calendar, Shade, shade_count }
import ../rules/log { minutes_a_day }
import ../rules/study { Study }
import ../viewer
import ../words
import ./parts { Key, Levels, Ruler }

const hour_ticks: List<Tick> = [
  Tick { fraction: 0.75, label: "06:00" },
  Tick { fraction: 0.5, label: "12:00" },
  Tick { fraction: 0.25, label: "18:00" },
]

pub view Carpet(study: Frozen<Study>) {
  live calendar = Calendar.of(study.value)
  live left = @calendar.fraction(study.log.minute_at(viewer.span.first()))
  live right = @calendar.fraction(study.log.minute_at(viewer.span.end() - 1) + minutes_a_day)

  fn reading_under(event: PointerEvent) -> Int {
    @calendar.reading_at(study.value, event.x / event.width, event.y / event.height)
  }

  fn step_days(days: Int) {
    position = study.log.position_of(study.log.minute_at(viewer.chosen) + days * minutes_a_day)
    viewer.zoom_to(study.log, position.clamp(0, study.size() - 1), :day)
  }

  <section class="panel" aria-label="Calendar">
    <header>
      <h2>"Every hour" <span class="note">"Click one to see its day"</span></h2>
      <div class="row">
        <span class="ramp">
          for strength in 1..=shade_count { <i class="avoidable strength-{strength}"></i> }
          "avoidable, up to {words.whole(@calendar.top)} kW"
        </span>
        <span class="ramp">
          for strength in 1..=shade_count { <i class="load strength-{strength}"></i> }
          "cooling with nothing to save"
        </span>
        <Key swatch="gap">"no data"</Key>
      </div>
    </header>
    <div class="frame">
      <div
        id="carpet"
        role="slider"
        tabindex="0"
        aria-label="Day"
        aria-valuemin={0}
        aria-valuemax={study.size() - 1}
        aria-valuenow={viewer.chosen}
        aria-valuetext={words.day(study.log.minute_at(viewer.chosen))}
        on.click={viewer.zoom_to(study.log, reading_under(event), :day)}
        on.keydown.left.prevent={step_days(-1)}
        on.keydown.right.prevent={step_days(1)}
      >
        <Levels ticks={hour_ticks}/>
        <Patches calendar={@calendar}/>
        if @right - @left < 1.0 {
          <div
            class="brush"
            style.left="{@left * 100.0}%"
            style.width="{(@right - @left) * 100.0}%"
          ></div>
        }
      </div>
      <Ruler ticks={day_ticks(@calendar.first_minute, @calendar.days)}/>
    </div>
  </section>
}

view Patches(calendar: Calendar) {
  <svg
    viewBox="0 0 {calendar.days} 24"
    preserveAspectRatio="none"
    role="img"
    aria-label="The hours of each day, shaded by their avoidable power"
  >
    for index, patch in calendar.patches key index {
      match patch.shade {
        :gap => <path class="gap" d={patch.path}/>
        :idle => <path class="idle" d={patch.path}/>
        :load(strength) => <path class="load strength-{strength}" d={patch.path}/>
        :avoidable(strength) => <path class="avoidable strength-{strength}" d={patch.path}/>
      }
    }
  </svg>
}
