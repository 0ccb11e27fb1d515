// Finds the best way through the whole log at once, since a choice now binds the next half hour.
//
// The plan is a chain of stretches. Each either follows the log or holds one lineup, and lasts at
// least the minimum run. This only proposes, and Plan.approve decides.
import ./lineup { Lineup, nobody }

pub data Terms {
  logged: List<Lineup>,
  candidates: List<Lineup>,
  min_run: Int,
  // Each new stretch costs this much gain, so that the plan doesn't chase trifles.
  change_cost: Int,
}

// The gain of a lineup at a reading is none where it isn't allowed. Following the log gains 0.
pub fn best_lineups(terms: Terms, gain: fn(Int, Lineup) -> Int?) -> List<Lineup> {
  just_started = near_start(terms.logged, terms.min_run)
  about_to_stop = near_start(terms.logged.reversed(), terms.min_run).reversed()

  var following = Track.from_the_beginning()
  var holds = terms.candidates.map(lineup => Track { lineup })
  for at in 0..terms.logged.size {
    from_log = following.exit(:log) else panic("the log can always be followed")
    from_hold = best_exit(holds, nobody)

    // Rejoining the log mustn't start a chiller for only the last few minutes of its run.
    if best_exit(holds, about_to_stop[at]) is some(exit) { following.enter(at, exit, terms) }
    following.advance(at, 0)

    for edit track in holds {
      // Nor may leaving the log stop a chiller that has only just started.
      if just_started[at].without(track.lineup) == nobody { track.enter(at, from_log, terms) }
      if from_hold is some(exit) { track.enter(at, exit, terms) }
      track.advance(at, gain(at, track.lineup))
    }
  }

  trace_back(terms.logged, following, holds)
}

// For the boundary before each reading, and the one after the last, gives the chillers that run on
// both sides of it and have not yet run for the minimum time.
fn near_start(logged: [Lineup], min_run: Int) -> List<Lineup> {
  var found = List.filled(logged.size + 1, nobody)
  for chiller in 0..8 {
    var age = 0
    for at, lineup in logged {
      if not lineup.has(chiller) {
        age = 0
        continue
      }

      if 0 < age < min_run { found[at] = found[at].plus(chiller) }
      age += 1
    }
  }

  found
}

type Source = log | hold(Int)

// A way to end a stretch now, with all that has been gained up to here.
data Exit { source: Source, score: Int }

// A stretch that began at `at`, and may end from `ready_at` on. Its lead is its score less its
// track's total, which stays the same as the track goes on.
data Entry { at: Int, ready_at: Int, lead: Int, source: Source }

// The best ways to be holding one lineup, or to be following the log.
type Track {
  lineup: Lineup,
  total: Int = 0,
  // Each has a greater lead than the one before it, unless the track was broken between them.
  entries: List<Entry> = [],
  // The entries before `first_live` were cut off by a reading at which the lineup isn't allowed,
  // and those from `first_waiting` on haven't lasted long enough to end.
  first_live: Int = 0,
  first_waiting: Int = 0,
}

fn Track.from_the_beginning() -> Track {
  first = Entry { at: 0, ready_at: 0, lead: 0, source: :log }
  Track { lineup: nobody, entries: [first], first_waiting: 1 }
}

fn Track.enter(edit self, at: Int, from: Exit, terms: Terms) {
  lead = from.score - terms.change_cost - @total
  if @entries.size > @first_live and @entries[@entries.size - 1].lead >= lead { return }
  @entries.push(Entry { at, ready_at: at + terms.min_run, lead, source: from.source })
}

fn Track.advance(edit self, at: Int, gain: Int?) {
  gained = gain else {
    @entries.truncate(@first_waiting)
    @first_live = @first_waiting
    return
  }

  @total += gained
  while @first_waiting < @entries.size and @entries[@first_waiting].ready_at <= at + 1 {
    @first_waiting += 1
  }
}

fn Track.exit(self, source: Source) -> Exit? {
  if @first_waiting == @first_live { return none }
  Exit { source, score: @entries[@first_waiting - 1].lead + @total }
}

// The best of the holds that may end now and that include all of these chillers.
fn best_exit(holds: [Track], needed: Lineup) -> Exit? {
  var best: Exit? = none
  for index, track in holds {
    if needed.without(track.lineup) != nobody { continue }
    exit = track.exit(:hold(index)) else continue
    if best is some(other) and other.score >= exit.score { continue }
    best = exit
  }

  best
}

fn trace_back(logged: [Lineup], following: Track, holds: [Track]) -> List<Lineup> {
  var source = Source.log
  if (best_exit(holds, nobody), following.exit(:log)) is (some(held), some(followed)) {
    if held.score > followed.score { source = held.source }
  }

  var lineups = logged.list(), end = logged.size
  while end > 0 {
    entry = match source {
      :log => following.entry_ending_at(end)
      :hold(index) => holds[index].entry_ending_at(end)
    }

    if source is :hold(index) { lineups[entry.at..end].fill(holds[index].lineup) }
    (source, end) = (entry.source, entry.at)
  }

  lineups
}

fn Track.entry_ending_at(self, end: Int) -> Entry {
  @entries[@entries.partition_point(entry => entry.ready_at <= end) - 1]
}
