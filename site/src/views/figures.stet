// A form for the chillers' ratings and the rules that an alternative has to keep.
import ../desk
import ../rules/curve { Capacity }
import ../rules/settings {
  ChangeKilowattHours, IdleKilowatts, RestMinutes, RunMinutes, Settings, StandbyKilowatts,
}

type Rating = Int where 1 <= it <= 100_000, "must be from 1 to 100,000 kW"

pub view Figures(settings: Settings, names: List<Text>) {
  var ratings: List<Rating?> = ratings_in(settings).map(rating => some(rating))
  var min_run: RunMinutes? = settings.min_run_minutes
  var min_rest: RestMinutes? = settings.min_rest_minutes
  var change_cost: ChangeKilowattHours? = settings.change_kilowatt_hours
  var standby: StandbyKilowatts? = settings.standby_kilowatts
  var idle_cooling: IdleKilowatts? = settings.idle_cooling_kilowatts

  // It's none while any field is blank or out of range.
  fn entered() -> Settings? {
    Settings {
      capacities: try capacities_of(@ratings),
      min_run_minutes: try @min_run,
      min_rest_minutes: try @min_rest,
      change_kilowatt_hours: try @change_cost,
      standby_kilowatts: try @standby,
      idle_cooling_kilowatts: try @idle_cooling,
    }
  }

  live is_applied = entered() == Settings { ..settings, outages: [] }

  <form
    class="panel"
    aria-label="Ratings and rules"
    on.submit={if entered() is some(figures) { desk.change_settings(:figures(figures)) }}
  >
    <hgroup>
      <h2>"Ratings and rules"</h2>
      <p>
        "A combination shares its load by these ratings, and is never asked for more than their sum."
      </p>
    </hgroup>
    <div class="ratings">
      for index, rating in ratings_in(settings) key index {
        <label>
          "{names[index]}, kW" <input inputmode="numeric" required value={edit @ratings[index]}/>
        </label>
        <KeepUp in_use={rating} typed={edit @ratings[index]}/>
      }
    </div>
    <Rule
      label="Minimum running time, minutes"
      hint_id="min-run-hint"
      in_use={settings.min_run_minutes}
      typed={edit @min_run}
      value={edit @min_run}
    >
      "An alternative keeps to this, and a logged run that's shorter is marked in red."
    </Rule>
    <Rule
      label="Minimum rest, minutes"
      hint_id="rest-hint"
      in_use={settings.min_rest_minutes}
      typed={edit @min_rest}
      value={edit @min_rest}
    >
      "Only for the Staging view. A chiller that the replay stops stays off for this long, "
      "unless the load can't be met without it."
    </Rule>
    <Rule
      label="Least saving for a change, kWh"
      hint_id="change-hint"
      in_use={settings.change_kilowatt_hours}
      typed={edit @change_cost}
      value={edit @change_cost}
    >
      "Raise this for an alternative that switches less often, and saves less."
    </Rule>
    <Rule
      label="Standby power, kW"
      hint_id="standby-hint"
      in_use={settings.standby_kilowatts}
      typed={edit @standby}
      value={edit @standby}
    >
      "A chiller that draws more than this is running."
    </Rule>
    <Rule
      label="Cooling while stopped, kW"
      hint_id="idle-hint"
      in_use={settings.idle_cooling_kilowatts}
      typed={edit @idle_cooling}
      value={edit @idle_cooling}
    >
      "If the water goes on showing more than this, a meter that reads standby isn't believed."
    </Rule>
    <footer>
      <button class="primary">"Apply"</button>
      <span class="note" id="applied" role="status">
        if @is_applied { "These are in use." } else { "These aren't applied yet." }
      </span>
    </footer>
  </form>
}

// A setting's field, with its children as a hint. The caller gives one var as both `typed` and
// `value`, since an input can't be tied to a generic type. The var's own type says what's valid.
view Rule<T: Copy + Owned + Equal>(
  label: Str,
  hint_id: Literal,
  in_use: T,
  edit typed: T?,
  children: view(),
  ...input,
) {
  <div class="rule">
    <label>{label} <input inputmode="numeric" required aria-describedby={hint_id} .../></label>
    <small id={hint_id}>children()</small>
    <KeepUp in_use={in_use} typed={edit @typed}/>
  </div>
}

// Another tab may change the settings, and a field that hasn't been touched here keeps up with it.
// This draws nothing.
view KeepUp<T: Copy + Owned + Equal>(in_use: T, edit typed: T?) {
  var followed = in_use

  task follow {
    restart on in_use

    if @typed == @followed { @typed = in_use }
    @followed = in_use
  }
}

fn ratings_in(settings: Settings) -> List<Rating> {
  settings.capacities.map(capacity => Rating(capacity / 1000))
}

fn capacities_of(ratings: [Rating?]) -> List<Capacity>? {
  var capacities = List<Capacity>()
  for rating in ratings { capacities.push((try rating) * 1000) }
  capacities
}
