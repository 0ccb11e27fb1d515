// The made-up tower's four chillers, and the sequence that switches them.
//
// The sequence has three faults to find. It calls CH-2 far too early, it drops CH-2 again at almost
// the same load, and it leaves CH-3, the best machine of the four, until last.
import ../rules/lineup { Lineup, lineup_of }

// At full load and 29 °C a machine reaches `efficiency`. The three terms give its share of that
// power at part load, and `per_degree` is how much more it takes as the condenser warms.
pub data Machine { name: Text, capacity: F64, efficiency: F64, terms: [F64; 3], per_degree: F64 }

pub const machines: List<Machine> = [
  Machine {
    name: "CH-1",
    capacity: 1400.0,
    efficiency: 6.0,
    terms: [0.3, 0.36, 0.34],
    per_degree: 0.022,
  },
  Machine {
    name: "CH-2",
    capacity: 1400.0,
    efficiency: 5.0,
    terms: [0.32, 0.36, 0.32],
    per_degree: 0.022,
  },
  Machine {
    name: "CH-3",
    capacity: 1400.0,
    efficiency: 6.3,
    terms: [0.22, 0.42, 0.36],
    per_degree: 0.024,
  },
  Machine {
    name: "CH-4",
    capacity: 700.0,
    efficiency: 5.2,
    terms: [0.15, 0.65, 0.2],
    per_degree: 0.02,
  },
]

pub fn Machine.power(self, load: F64, condenser: F64) -> F64 {
  part = load / @capacity
  shape = @terms[0] + @terms[1] * part + @terms[2] * part * part
  @capacity / @efficiency * shape * (1.0 + @per_degree * (condenser - 29.0))
}

// A stage is entered above `up` kilowatts, and left for the one before it below `down`.
data Stage { big_count: Int, has_small: Bool, up: F64, down: F64 }

const automatic: List<Stage> = [
  Stage { big_count: 0, has_small: false, up: 0.0, down: 0.0 },
  Stage { big_count: 0, has_small: true, up: 1.0, down: 1.0 },
  Stage { big_count: 1, has_small: false, up: 640.0, down: 480.0 },
  Stage { big_count: 2, has_small: false, up: 1040.0, down: 1025.0 },
  Stage { big_count: 3, has_small: false, up: 1950.0, down: 1650.0 },
  Stage { big_count: 3, has_small: true, up: 3600.0, down: 3100.0 },
]

// An operator lets each stage work harder, which is how the page gets to see high loads at all.
const by_hand: List<Stage> = [
  Stage { big_count: 0, has_small: false, up: 0.0, down: 0.0 },
  Stage { big_count: 0, has_small: true, up: 1.0, down: 1.0 },
  Stage { big_count: 1, has_small: false, up: 660.0, down: 500.0 },
  Stage { big_count: 2, has_small: false, up: 1350.0, down: 1100.0 },
  Stage { big_count: 3, has_small: false, up: 2700.0, down: 2300.0 },
  Stage { big_count: 3, has_small: true, up: 4050.0, down: 3500.0 },
]

pub type Sequence { stage: Int = 0, readings_in_stage: Int = 0 }

pub fn Sequence.new() -> Sequence { Sequence {} }

pub fn Sequence.choose(edit self, load: F64, day: Int, out: Lineup) -> Lineup {
  is_by_hand = day % 11 == 4
  stages = if is_by_hand { by_hand[..] } else { automatic[..] }
  @readings_in_stage += 1
  if @stage + 1 < stages.size and load > stages[@stage + 1].up {
    @move(1)
  } else if @stage > 0 and load < stages[@stage].down {
    @move(-1)
  }

  order = if is_by_hand and day % 2 == 0 { [2, 0, 1] } else { [0, 1, 2] }
  in_service = order.filter(chiller => not out.has(chiller))
  stage = stages[@stage]
  big = lineup_of(in_service.first_items(stage.big_count))
  if stage.has_small or stage.big_count > in_service.size { big.plus(3) } else { big }
}

// The sequence's only protection is to wait ten minutes between changes.
fn Sequence.move(edit self, stages: Int) {
  if @readings_in_stage < 2 { return }
  @stage += stages
  @readings_in_stage = 0
}
