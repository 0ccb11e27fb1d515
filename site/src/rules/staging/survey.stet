// Sketches a staging table from what each combination would do at each load. It takes each reading
// as if it had no past, so it ignores the minimum run, the minimum rest and what was already
// running. It may price only some readings, too. So it only proposes, and a replay decides.
import ./controller { Controller, Cue, no_past }
import ../lineup { Lineup, all_lineups, nobody }
import ./stages { Stage, highest_kilowatts, most_stages }
import ../price { price }
import ../study { Study }

// A deadband is this many levels wide. The likeliest come first.
pub const widths: List<Int> = [5, 2, 10, 0, 20]

// A longer log is sampled.
const most_pricings = 1_000_000

// A sum of watts, and counts of readings and of starts.
data Cell { saved: Int = 0, unpriced: Int = 0, starts: Int = 0 }

// With deadbands of one width, the stage at a reading depends only on its rung, which is how many
// levels the load has stepped up past and not back down. Each rung has a cell for each lineup, and
// each level has the times that it was passed in either direction.
type Sheet { width: Int, cells: List<List<Cell>>, ups: List<Int>, downs: List<Int>, rung: Int = 0 }

// The levels are the setpoints to choose from, in kilowatts. There's a rating for each lineup, and
// a sheet for each width.
pub type Survey {
  levels: List<Int>,
  lineups: List<Lineup>,
  ratings: List<Int>,
  sheets: List<Sheet>,
}

// What a start and an unpriced reading are taken to cost, as sums of watts.
pub data Charges { start: Int = 0, unpriced: Int = 0 }

// Setpoints are round numbers, from 2% to 5% apart.
pub fn spacing_at(kilowatts: Int) -> Int {
  match kilowatts {
    0..=49 => 1
    50..=99 => 2
    100..=199 => 5
    200..=499 => 10
    else => 10 * spacing_at(kilowatts / 10)
  }
}

fn levels_to(heaviest: Int) -> List<Int> {
  var levels = List<Int>(), level = 1
  while level <= min(heaviest, highest_kilowatts) {
    if level >= heaviest / 50 { levels.push(level) }
    level += spacing_at(level)
  }

  levels
}

pub fn Survey.of(study: Study, cues: [Cue]) -> Survey {
  controller = Controller.of(study)
  heaviest = study.history.snapshots.map(snapshot => snapshot?.demand.load else 0).max() else 0
  (levels, lineups) = (levels_to(heaviest / 1000), all_lineups(controller.ratings.size))
  var sheets = widths.map(width => Sheet {
    width,
    cells: List.filled(levels.size + 1, List.filled(lineups.size, Cell {})),
    ups: List.filled(levels.size, 0),
    downs: List.filled(levels.size, 0),
  })

  stride = (cues.size * lineups.size).ceil_div(most_pricings)
  for at, cue in cues {
    if cue.call is :stopped {
      for edit sheet in sheets { sheet.rung = 0 }
    }

    :load(load) = cue.call else continue
    passed = levels.partition_point(level => load > level * 1000)
    is_switch = at > 0 and cues[at - 1].call is :load(_)
    for edit sheet in sheets { sheet.move(passed, is_switch) }
    if at % stride != 0 { continue }

    known = study.history.snapshots[at] else panic("a load is never in a gap")
    for index, wanted in lineups {
      lineup = controller.lineup_for(wanted, cue.due_out, no_past, load)
      before = if at == 0 {
        lineup
      } else {
        lineup_before(controller, cues[at - 1], wanted) else lineup
      }

      (saved, starts) = (price(study.history.fleet, known, lineup), lineup.without(before).size())
      for edit sheet in sheets {
        edit cell = sheet.cells[sheet.rung][index]
        if saved is some(watts) { cell.saved += watts * stride } else { cell.unpriced += stride }
        cell.starts += starts * stride
      }
    }
  }

  Survey { levels, lineups, ratings: lineups.map(each => controller.rating_of(each)), sheets }
}

fn lineup_before(controller: Controller, cue: Cue, wanted: Lineup) -> Lineup? {
  match cue.call {
    :gap => none
    :stopped => nobody
    :load(load) => controller.lineup_for(wanted, cue.due_out, no_past, load)
  }
}

// A move from a stopped plant or a gap is no switch from one stage to another.
fn Sheet.move(edit self, passed: Int, is_switch: Bool) {
  next = @rung.clamp(passed, passed + @width)
  if is_switch {
    for level in @rung..next { @ups[level] += 1 }
    for level in next..@rung { @downs[level] += 1 }
  }

  @rung = next
}

// The stages for the rungs so far, and what they've gained.
data Partial { stages: List<Stage>, gain: Int }

// The table that gains most after these charges, and has this width of deadband throughout.
pub fn Survey.sketch(self, width: Int, charges: Charges) -> List<Stage> {
  sheet = @sheets.first_where(each => each.width == width) else panic("it's one of the widths")

  // For each number of stages, this has the best table that ends with each lineup.
  var best = List.filled(most_stages, List<Partial?>.filled(@lineups.size, none))
  for index, chillers in @lineups {
    best[0][index] = Partial { stages: [Stage { chillers }], gain: 0 }
  }

  for rung, cells in sheet.cells {
    if rung > width {
      for longer in reverse 1..most_stages { @extend(edit best, longer, sheet, rung - 1, charges) }
    }

    for edit partials in best {
      for index, cell in cells {
        cost = charges.unpriced * cell.unpriced + charges.start * cell.starts
        if edit partials[index] is some(partial) { partial.gain += cell.saved - cost }
      }
    }
  }

  // Of tables that gain the same, the shortest is taken.
  all = best.flat_map(partials => partials.filter_map(partial => partial))
  all.sorted_by(partial => -partial.gain)[0].stages
}

// Adds a stage at this level to each table that's one shorter, and keeps it if that's the best yet.
fn Survey.extend(
  self,
  edit best: List<List<Partial?>>,
  longer: Int,
  sheet: Sheet,
  level: Int,
  charges: Charges,
) {
  (up, down) = (@levels[level], @levels[level - sheet.width])
  for index, chillers in @lineups {
    // A stage that's too small to enter would be made up by other chillers, and read as nonsense.
    if @ratings[index] <= up * 1000 and index + 1 < @lineups.size { continue }

    for other, below in @lineups {
      partial = best[longer - 1][other] else continue
      starts = sheet.ups[level] * chillers.without(below).size()
        + sheet.downs[level] * below.without(chillers).size()
      gain = partial.gain - charges.start * starts
      if best[longer][index] is some(rival) and rival.gain >= gain { continue }
      stages = partial.stages + [Stage { chillers, up, down }]
      best[longer][index] = Partial { stages, gain }
    }
  }
}
