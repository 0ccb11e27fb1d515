// A threshold's replay, held against every plan that the rules for an alternative allow.
//
// The test draws a few readings, and tries both of the threshold's lineups at each of them.
import ../lineup { Lineup, lineup_of, nobody }
import ../log { Log, Row }
import ../alternative/plan { Plan, logged_lineups }
import ../reading { Reading }
import ../settings { Outage, Settings }
import ../study { Study }
import ./replay { Setpoints, plan_for }
import ./threshold { Threshold }

const interval = 10
const ratings = [700, 700, 650]
const setpoints = Setpoints { down: 500, up: 600 }

// A heavy load is too much for one chiller.
table Level | kilowatts: Int {
  light     | 300
  between   | 550
  peak      | 620
  heavy     | 1000
  odd       | 420
}

table Pair     | smaller: List<Int> | larger: List<Int> {
  adding       | [0]                | [0, 1]
  swapping     | [2]                | [0]
  swapping_one | [0, 2]             | [0, 1]
  two_for_one  | [2]                | [0, 1]
}

type Chiller = Int where 0 <= it <= 2
type Trouble = missing | stopped | instead([Bool; 3]) | out(Chiller)
type Length = Int where 1 <= it <= 3
type MinRun = Int where 1 <= it <= 4
data Spell { is_larger: Bool, level: Level, length: Length, trouble: Trouble? }
data Trial { pair: Pair, spells: [Spell; 7], min_run: MinRun }

const most_readings = 10

fn readings_of(running: Lineup, level: Level) -> List<Reading> {
  capacity = running.members().sum(chiller => ratings[chiller])
  List.filled_by(3, chiller => {
    if not running.has(chiller) { return Reading { power: 0, cooling: 0 } }
    share = level.kilowatts * 1000 * ratings[chiller] / capacity
    Reading { power: 20_000 + share / 6, cooling: share }
  })
}

fn Trial.lineups(self) -> [Lineup; 2] { [lineup_of(@pair.smaller), lineup_of(@pair.larger)] }

// Both lineups are first seen at each load but the odd one. Gives the position of the stop that
// follows, too.
fn Trial.study(self) -> (Study, Int) {
  var all = List<List<Reading>?>(), outages = List<Outage>()
  for lineup in @lineups() {
    for level in [Level.light, :between, :peak, :heavy] {
      all += List.filled(6, some(readings_of(lineup, level)))
    }
  }

  stop = all.size
  all.push(readings_of(nobody, :light))
  for spell in @spells {
    first = all.size
    for _ in 0..spell.length {
      all.push(readings_of(@lineups()[Int(spell.is_larger)], spell.level))
    }

    match spell.trouble {
      some(:missing) => all[first] = none
      some(:stopped) => all[first] = readings_of(nobody, :light)
      some(:instead(chillers)) => {
        all[first] = readings_of(lineup_of([0, 1, 2].filter(each => chillers[each])), spell.level)
      }
      some(:out(chiller)) => {
        outages.push(Outage { chiller, from: first * interval, to: all.size * interval })
      }
      none => {}
    }
  }

  var rows = List<Row>()
  for at, readings in all.first_items(stop + 1 + most_readings) {
    if readings is some(known) { rows.push(Row { minute: at * interval, readings: known }) }
  }

  settings = Settings {
    capacities: ratings.map(rating => rating * 1000),
    outages,
    min_run_minutes: @min_run * interval,
  }

  (Study.of(Log.from_rows(["A", "B", "C"], rows), settings), stop)
}

// Every plan that keeps the rules, and differs from the log only by trading one lineup for the
// other.
fn allowed_plans(study: Study, from: Int, pair: [Lineup]) -> List<List<Lineup>> {
  snapshots = study.history.snapshots[from..]
  var plans: List<List<Lineup>> = [[]]
  for logged in logged_lineups(snapshots) {
    choices = if pair.has(logged) { pair.list() } else { [logged] }
    plans = plans.flat_map(plan => choices.map(lineup => plan + [lineup]))
  }

  plans.filter(plan => {
    Plan.approve(study.history.fleet, snapshots, plan, study.min_run()) is not none
  })
}

fn check_replay(trial: Trial) {
  (study, stop) = trial.study()
  (pair, snapshots) = (trial.lineups(), study.history.snapshots[stop..])
  threshold = Threshold { smaller: pair[0], larger: pair[1], ups: [], downs: [] }
  replay = plan_for(study, threshold, setpoints).lineups[stop..].list()
  logged = logged_lineups(snapshots)

  // These are the plans that agree with the replay so far.
  var plans = allowed_plans(study, stop, pair), wish = nobody, held_until = 0
  for at in 1..logged.size {
    if not pair.has(logged[at]) {
      expect replay[at] == logged[at]
      continue
    }

    // Where the log comes to one of the two, the sequence sets out from that one.
    is_arrival = not pair.has(logged[at - 1])
    if is_arrival { (wish, held_until) = (logged[at], 0) }
    before = if is_arrival { logged[at] } else { replay[at - 1] }
    load = snapshots[at]?.demand.load else panic("the log ran something here")
    if load > setpoints.up * 1000 { wish = pair[1] }
    if load < setpoints.down * 1000 { wish = pair[0] }

    hold = logged[at..].first_items(trial.min_run)
    end = at + (hold.find_where(each => each != nobody and not pair.has(each)) else hold.size)
    is_due = wish != before
      and at >= held_until
      and plans.any(plan => plan[at..end].all(each => each == wish))
    is_forced = plans.all(plan => plan[at] == replay[at])
    is_agreed = wish == logged[at] and wish == replay[at]

    // No step is left out or cut short, and none is taken without a reason.
    if is_due { expect replay[at..end].all(each => each == wish) }
    if replay[at] != before { expect is_due or is_forced or is_agreed }

    // It only goes against both the log and the setpoints for a hold or a rule.
    if replay[at] != wish and replay[at] != logged[at] { expect at < held_until or is_forced }

    if replay[at] != before { held_until = at + trial.min_run }
    plans.retain(plan => plan[at] == replay[at])
  }

  expect plans == [replay]
}

test "a replay takes just the steps that its setpoints, its hold and the rules allow" (
  trials: List<Trial>,
) {
  set_time_limit(120s)
  for trial in trials { check_replay(trial) }
}
