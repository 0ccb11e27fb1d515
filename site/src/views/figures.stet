// A form for the chillers' ratings and the rules that an alternative has to keep.
import ../desk
import ../rules/curve { Capacity }
import ../rules/settings {
  ChangeKilowattHours, IdleKilowatts, RestMinutes, RunMinutes, Settings, StandbyKilowatts,
}

type Rating = Int where 1 <= it <= 100_000, "must be from 1 to 100,000 kW"

pub view Figures(settings: Settings, names: List<Text>) {
  var ratings: List<Rating?> = ratings_in(settings)
  var min_run: RunMinutes? = settings.min_run_minutes
  var min_rest: RestMinutes? = settings.min_rest_minutes
  var change_cost: ChangeKilowattHours? = settings.change_kilowatt_hours
  var standby: StandbyKilowatts? = settings.standby_kilowatts
  var idle_cooling: IdleKilowatts? = settings.idle_cooling_kilowatts
  var followed = settings

  live entered = settings_from(@ratings, @min_run, @min_rest, @change_cost, @standby, @idle_cooling)
  live is_applied = @entered == Settings { ..settings, outages: [] }

  // Another tab may change the settings, and a field that hasn't been touched here keeps up with
  // it.
  task follow_settings {
    restart on settings

    before = @followed
    for index, rating in ratings_in(before) {
      if @ratings[index] == rating { @ratings[index] = ratings_in(settings)[index] }
    }

    if @min_run == before.min_run_minutes { @min_run = settings.min_run_minutes }
    if @min_rest == before.min_rest_minutes { @min_rest = settings.min_rest_minutes }
    if @change_cost == before.change_kilowatt_hours {
      @change_cost = settings.change_kilowatt_hours
    }

    if @standby == before.standby_kilowatts { @standby = settings.standby_kilowatts }
    if @idle_cooling == before.idle_cooling_kilowatts {
      @idle_cooling = settings.idle_cooling_kilowatts
    }

    @followed = settings
  }

  <form
    class="panel"
    aria-label="Ratings and rules"
    on.submit={if @entered is some(figures) { desk.change_settings(:figures(figures)) }}
  >
    <hgroup>
      <h2>"Ratings and rules"</h2>
      <p>
        "A combination shares its load by these ratings, and is never asked for more than their sum."
      </p>
    </hgroup>
    <div class="ratings">
      for index, name in names key index {
        <label>
          "{name}, kW" <input inputmode="numeric" required value={edit @ratings[index]}/>
        </label>
      }
    </div>
    <div class="rule">
      <label>
        "Minimum running time, minutes"
        <input inputmode="numeric" required aria-describedby="min-run-hint" value={edit @min_run}/>
      </label>
      <small id="min-run-hint">
        "An alternative keeps to this, and a logged run that's shorter is marked in red."
      </small>
    </div>
    <div class="rule">
      <label>
        "Minimum rest, minutes"
        <input inputmode="numeric" required aria-describedby="rest-hint" value={edit @min_rest}/>
      </label>
      <small id="rest-hint">
        "Only for the Staging view. A chiller that the replay stops stays off for this long, "
        "unless the load can't be met without it."
      </small>
    </div>
    <div class="rule">
      <label>
        "Least saving for a change, kWh"
        <input
          inputmode="numeric"
          required
          aria-describedby="change-hint"
          value={edit @change_cost}
        />
      </label>
      <small id="change-hint">
        "Raise this for an alternative that switches less often, and saves less."
      </small>
    </div>
    <div class="rule">
      <label>
        "Standby power, kW"
        <input inputmode="numeric" required aria-describedby="standby-hint" value={edit @standby}/>
      </label>
      <small id="standby-hint">"A chiller that draws more than this is running."</small>
    </div>
    <div class="rule">
      <label>
        "Cooling while stopped, kW"
        <input
          inputmode="numeric"
          required
          aria-describedby="idle-hint"
          value={edit @idle_cooling}
        />
      </label>
      <small id="idle-hint">
        "If the water goes on showing more than this, a meter that reads standby isn't believed."
      </small>
    </div>
    <footer>
      <button class="primary">"Apply"</button>
      <span class="note" id="applied" role="status">
        if @is_applied { "These are in use." } else { "These aren't applied yet." }
      </span>
    </footer>
  </form>
}

fn ratings_in(settings: Settings) -> List<Rating?> {
  settings.capacities.map(capacity => Rating.of(capacity / 1000))
}

fn settings_from(
  ratings: [Rating?],
  min_run: RunMinutes?,
  min_rest: RestMinutes?,
  change_cost: ChangeKilowattHours?,
  standby: StandbyKilowatts?,
  idle_cooling: IdleKilowatts?,
) -> Settings? {
  var capacities = List<Capacity>()
  for rating in ratings { capacities.push((try rating) * 1000) }
  Settings {
    capacities,
    min_run_minutes: try min_run,
    min_rest_minutes: try min_rest,
    change_kilowatt_hours: try change_cost,
    standby_kilowatts: try standby,
    idle_cooling_kilowatts: try idle_cooling,
  }
}
