// The places where the plan differs from the log, and the habits that they add up to.
import ../lineup { Lineup }
import ../study { Study }

// For the readings from `from` until just before `to`, one lineup ran and the plan has another.
pub data Swap { from: Int, to: Int, ran: Lineup, instead: Lineup }

// Every swap of one lineup for another. The saving is a sum of watts.
pub data Habit {
  ran: Lineup,
  instead: Lineup,
  readings: Int,
  saved: Int,
  mean_load: Int,
  worst: Swap,
}

pub fn find_swaps(study: Study) -> List<Swap> {
  var swaps = List<Swap>()
  for at, instead in study.plan.lineups {
    ran = study.history.snapshots[at]?.running else continue
    if ran == instead { continue }
    if edit swaps.last() is some(last) and (last.to, last.ran, last.instead) == (at, ran, instead) {
      last.to += 1
    } else {
      swaps.push(Swap { from: at, to: at + 1, ran, instead })
    }
  }

  swaps
}

pub fn Swap.saved(self, study: Study) -> Int { study.saved.between(@from, @to) }

// The costliest comes first.
pub fn find_habits(study: Study) -> List<Habit> {
  groups = find_swaps(study).group_by(swap => (u8(swap.ran), u8(swap.instead)))
  groups.map((_, swaps) => habit_of(study, swaps)).sorted_by(habit => -habit.saved)
}

fn habit_of(study: Study, swaps: [Swap]) -> Habit {
  worst = swaps.max_by(swap => swap.saved(study)) else panic("a group isn't empty")
  readings = swaps.sum(swap => swap.to - swap.from)
  Habit {
    ran: worst.ran,
    instead: worst.instead,
    readings,
    saved: swaps.sum(swap => swap.saved(study)),
    mean_load: swaps.sum(swap => study.load.between(swap.from, swap.to)) / readings,
    worst,
  }
}
