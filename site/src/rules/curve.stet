// A chiller's appetite for electricity, learned from its own readings and never stretched past
// them.
//
// Warm condenser water makes any chiller work harder, so one that only ran in winter would look
// better than it is. Readings are therefore sorted into cells by both load and weather.
import ./reading { Watts }

// A cell is a fortieth of the rated capacity wide, and they go on to a fifth above it.
pub const steps_to_capacity = 40
pub const step_count = 48
pub const degrees_a_band = 3
pub const band_count = 17

// Readings that have no condenser temperature are only compared with each other.
pub const unknown_band = 16

// With fewer readings than this, a cell could be all noise.
pub const fewest_readings = 5

pub type Band = Int where 0 <= it < band_count
pub type Capacity = Int where 1000 <= it <= 100_000_000

pub data Observation { load: Watts, power: Watts, band: Band } where load > 0 and power > 0

// All three observations are real ones, and the typical one has the median efficiency.
pub data Cell { lightest: Observation, heaviest: Observation, typical: Observation, count: Int }

pub type Curve { pub readonly capacity: Capacity, cells: List<Cell?> }
  claim @cells.size == band_count * step_count

pub fn band_of(condenser: F64?) -> Band {
  claim (result != unknown_band) == (condenser is some(known) and 0.0 < known < 48.0)
  claim if result != unknown_band and condenser is some(known) {
    F64(result * 3) <= known < F64(result * 3 + 3)
  }

  degrees = condenser else return unknown_band
  if not (0.0 < degrees < 48.0) { return unknown_band }
  degrees.to_int_clamped(0, 47) / degrees_a_band
}

// The coefficient of performance: the cooling that each unit of electricity buys.
pub fn Observation.efficiency(self) -> F64 { F64(@load) / F64(@power) }

fn cell_index(capacity: Capacity, load: Watts, band: Band) -> Int? {
  step = load / (capacity / steps_to_capacity)
  if step < step_count { band * step_count + step } else { none }
}

// The electricity for each unit of cooling, in millionths.
spec fn appetite(seen: Observation) -> Int { seen.power * 1_000_000 / seen.load }

// Of two in the middle, it's the less efficient.
spec fn is_median(middle: Observation, group: [Observation]) -> Bool {
  group.has(middle)
    and 2 * group.count(seen => appetite(seen) <= appetite(middle)) > group.size
    and 2 * group.count(seen => appetite(seen) >= appetite(middle)) >= group.size
}

spec fn sums_up(found: Cell?, group: [Observation]) -> Bool {
  cell = found else return group.size < 5
  cell.count == group.size >= 5
    and is_median(cell.typical, group)
    and group.has(cell.lightest)
    and group.has(cell.heaviest)
    and every seen in group { cell.lightest.load <= seen.load <= cell.heaviest.load }
}

spec fn in_cell(all: [Observation], capacity: Capacity, index: Int) -> [Observation] {
  all.filter(seen => cell_index(capacity, seen.load, seen.band) == index)
}

// Each cell sums up just those of the observations that fall in it.
pub spec fn Curve.is_learned_from(self, all: [Observation]) -> Bool {
  every index, found in @cells { sums_up(found, in_cell(all, @capacity, index)) }
}

pub fn Curve.learn(capacity: Capacity, observations: [Observation]) -> Curve {
  claim result.capacity == capacity and result.is_learned_from(observations)

  var groups = List.filled(band_count * step_count, List<Observation>())
  for at, seen in observations {
    invariant every index, group in groups { group == in_cell(observations[..at], capacity, index) }

    if cell_index(capacity, seen.load, seen.band) is some(index) { groups[index].push(seen) }
  }

  Curve { capacity, cells: groups.map(group => summarize(group)) }
}

fn summarize(group: [Observation]) -> Cell? {
  claim sums_up(result, group)

  if group.size < fewest_readings { return none }
  Cell {
    lightest: try group.min_by(seen => seen.load),
    heaviest: try group.max_by(seen => seen.load),
    typical: group.sorted_by(seen => seen.power * 1_000_000 / seen.load)[group.size / 2],
    count: group.size,
  }
}

// The electricity that this load would take, or none if the chiller wasn't seen carrying it.
pub fn Curve.power_at(self, load: Watts, band: Band) -> Int? {
  // Every load that a cell spans gets its typical efficiency, rounded up to a whole watt.
  claim if cell_index(@capacity, load, band) is some(index)
      and @cells[index] is some(cell)
      and cell.lightest.load <= load <= cell.heaviest.load {
    result is some(power)
      and (power - 1) * cell.typical.load < load * cell.typical.power <= power * cell.typical.load
  } else {
    result is none
  }

  cell = try @cells[try cell_index(@capacity, load, band)]
  if load < cell.lightest.load or load > cell.heaviest.load { return none }
  (load * cell.typical.power).ceil_div(cell.typical.load)
}

// From the lightest load to the heaviest.
pub fn Curve.cells_in(self, band: Band) -> List<Cell> {
  @cells[band * step_count..(band + 1) * step_count].filter_map(cell => cell)
}

// How many cells' widths along the loads this one is.
pub fn Curve.step_of(self, cell: Cell) -> Int {
  cell.typical.load / (@capacity / steps_to_capacity)
}

pub spec fn is_near(seen: Observation, load: Int, band: Band, capacity: Capacity) -> Bool {
  seen.band == band and (seen.load - load).abs() * steps_to_capacity < capacity
}

// A chiller is only credited at a load that lies between two that it really carried, both close
// to it and in the same weather, and with no better efficiency than it really reached there.
pub proof fn credit_is_earned(curve: Curve, all: [Observation], load: Watts, band: Band) {
  require curve.is_learned_from(all)

  spec capacity = curve.capacity
  claim if curve.power_at(load, band) is some(power) {
    (any seen in all { is_near(seen, load, band, capacity) and seen.load <= load })
      and (any seen in all { is_near(seen, load, band, capacity) and seen.load >= load })
      and (any seen in all {
        is_near(seen, load, band, capacity) and power * seen.load >= seen.power * load
      })
  }

  claim if curve.power_at(load, band) is not none {
    all.count(seen => is_near(seen, load, band, capacity)) >= 5
  }
}
