// Finds the best way through the whole log at once, since a choice now binds the next half hour.
//
// The plan is a chain of stretches. Each either follows the log or holds one lineup, and lasts at
// least the minimum run. This only proposes, and Plan.approve decides.
import ../lineup { Lineup, nobody }

pub data Terms {
  logged: List<Lineup>,
  candidates: List<Lineup>,
  min_run: Int,
  // Each new stretch costs this much gain, so that the plan doesn't chase trifles.
  change_cost: Int,
}

// The gain of a lineup at a reading is none where it isn't allowed. Following the log gains 0.
pub fn best_lineups(terms: Terms, gain: fn(Int, Lineup) -> Int?) -> List<Lineup> {
  just_started = near_start(terms.logged, terms.min_run)
  about_to_stop = near_start(terms.logged.reversed(), terms.min_run).reversed()

  first = Frozen.of(Stretch { from: 0, held: none, previous: none })
  var following = Track { held: none, ripe: Entry { stretch: first, lead: 0 } }
  var holds = terms.candidates.map(lineup => Track { held: lineup })
  for at in 0..terms.logged.size {
    from_log = following.exit() else panic("the log can always be followed")
    from_hold = best_exit(holds, nobody)

    // Rejoining the log mustn't start a chiller for only the last few minutes of its run.
    if best_exit(holds, about_to_stop[at]) is some(exit) { following.enter(at, exit, terms) }
    following.advance(at, 0, terms)

    for index, lineup in terms.candidates {
      edit track = holds[index]
      gained = gain(at, lineup) else {
        track.break_off()
        continue
      }

      // Nor may leaving the log stop a chiller that has only just started.
      if just_started[at].without(lineup) == nobody { track.enter(at, from_log, terms) }
      if from_hold is some(exit) { track.enter(at, exit, terms) }
      track.advance(at, gained, terms)
    }
  }

  best = best_exit([following] + holds, nobody) else panic("the log can always be followed")
  trace_back(terms.logged, best.stretch)
}

// For the boundary before each reading, and the one after the last, gives the chillers that run on
// both sides of it and have not yet run for the minimum time.
fn near_start(logged: [Lineup], min_run: Int) -> List<Lineup> {
  var found = List.filled(logged.size + 1, nobody)
  for chiller in 0..8 {
    var age = 0
    for at, lineup in logged {
      if not lineup.has(chiller) {
        age = 0
        continue
      }

      if 0 < age < min_run { found[at] = found[at].plus(chiller) }
      age += 1
    }
  }

  found
}

// It follows the log unless it holds a lineup. Chains share their earlier stretches, and one that's
// beaten is freed, so a long log needs little memory.
data Stretch { from: Int, held: Lineup?, previous: Frozen<Stretch>? }

// A chain that may end now, with all that it has gained.
data Exit { stretch: Frozen<Stretch>, score: Int }

// The lead is the chain's score less its track's total, which stays the same as the track goes on.
data Entry { stretch: Frozen<Stretch>, lead: Int }

// The best chains whose last stretch holds one lineup, or follows the log.
type Track {
  held: Lineup?,
  total: Int = 0,
  // This is the best of those that have lasted long enough to end.
  ripe: Entry? = none,
  // Each of these began later than the one before it, and has a greater lead.
  waiting: Deque<Entry> = Deque(),
}

fn Track.enter(edit self, at: Int, from: Exit, terms: Terms) {
  lead = from.score - terms.change_cost - @total
  best_lead = @waiting.last()?.lead else @ripe?.lead else Int.min_value()
  if lead <= best_lead { return }
  stretch = Frozen.of(Stretch { from: at, held: @held, previous: from.stretch })
  @waiting.push_back(Entry { stretch, lead })
}

fn Track.advance(edit self, at: Int, gain: Int, terms: Terms) {
  @total += gain
  while @waiting.first() is some(entry) and at + 1 - entry.stretch.from >= terms.min_run {
    @ripe = @waiting.pop_front()
  }
}

fn Track.break_off(edit self) {
  @ripe = none
  if not @waiting.is_empty() { @waiting.clear() }
}

fn Track.exit(self) -> Exit? {
  entry = try @ripe
  Exit { stretch: entry.stretch, score: entry.lead + @total }
}

// The first of the best chains that may end now, and whose lineup has all of these chillers.
fn best_exit(tracks: [Track], needed: Lineup) -> Exit? {
  var best: Exit? = none
  for track in tracks {
    if needed.without(track.held else nobody) != nobody { continue }
    exit = track.exit() else continue
    if best is some(other) and other.score >= exit.score { continue }
    best = exit
  }

  best
}

fn trace_back(logged: [Lineup], last: Frozen<Stretch>) -> List<Lineup> {
  var lineups = logged.list(), stretch = last, end = logged.size
  loop {
    if stretch.held is some(lineup) { lineups[stretch.from..end].fill(lineup) }
    end = stretch.from
    stretch = stretch.previous else return lineups
  }
}
