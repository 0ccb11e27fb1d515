// The log's hours at each load, with a staging table's stages and deadbands on the same scale.
import ../rules/lineup { nobody }
import ../rules/staging/stages { Stage }
import ../rules/study { Study }
import ./axes { Scale }
import ./paths { Block, area }

const columns_a_step = 10.0

// Both ends are fractions of the chart's width.
pub data Reach { left: F64, right: F64 }

// The loads are in kilowatts. A stage reaches from its own down to the next one's up, so two
// overlap in their deadband.
pub data Ladder {
  loads: Scale,
  hours: Scale,
  column_kilowatts: F64,
  columns: Text,
  stages: List<Reach>,
  deadbands: List<Reach>,
}

pub fn Ladder.of(study: Study, stages: [Stage]) -> Ladder {
  seen = study.history.snapshots.filter_map(snapshot => {
    known = try snapshot
    if known.running == nobody { none } else { F64(known.demand.load) / 1000.0 }
  })

  // A stage that's far above every load is left off the chart, or it would squash the rest. A
  // little room is left at the end, so that the last column and the last stage have some width.
  heaviest = seen.max() else 0.0
  ups = stages.map(stage => F64(stage.up)).filter(up => up <= 2.0 * heaviest)
  loads = Scale.covering(1.02 * max(heaviest, ups.max() else 0.0), 10)
  width = loads.step / columns_a_step

  var counts = List.filled((loads.top / width).round().to_int_clamped(), 0)
  for load in seen { counts[(load / width).floor().to_int_clamped()] += 1 }
  times = counts.map(count => F64(count * study.log.interval) / 60.0)
  hours = Scale.covering(times.max() else 0.0, 4)

  Ladder {
    columns: area(List.filled_by(times.size, column => {
      left = F64(column) * width / loads.top
      Block { left, right: left + 0.9 * width / loads.top, high: times[column] / hours.top }
    })),
    stages: List.filled_by(stages.size, index => Reach {
      left: fraction(loads, stages[index].down),
      right: if stages.get(index + 1) is some(next) { fraction(loads, next.up) } else { 1.0 },
    }),
    deadbands: stages.filter(stage => 0 < stage.down and F64(stage.down) < loads.top).map(stage => {
      Reach { left: fraction(loads, stage.down), right: fraction(loads, stage.up) }
    }),
    column_kilowatts: width,
    loads,
    hours,
  }
}

fn fraction(loads: Scale, kilowatts: Int) -> F64 { min(F64(kilowatts) / loads.top, 1.0) }
