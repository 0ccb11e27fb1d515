// Histories for the tests that need no log, written as pictures with a mark for each reading. Tests
// that begin with a log use the plant in fixture.tests, which has its own marks.
//
// The marks a, b and c are those chillers alone, 2 is a and b together, a dot is nobody, and ? is
// a gap. The load is always 600 kW, for which a draws 120 kW, b draws 100 kW, both draw 150 kW, and
// c has never been seen.
import ./curve { Curve, Observation }
import ./fleet { Demand, Fleet }
import ./history { Snapshot }
import ./lineup { Lineup, lineup_of, nobody }

// The chiller was seen five times at each of these loads and powers, in kilowatts.
pub fn curve_seen_at(capacity: Int, pairs: [(Int, Int)]) -> Curve {
  observations = pairs.flat_map(((load, power)) => {
    List.filled(5, Observation { load: load * 1000, power: power * 1000, band: 0 })
  })

  Curve.learn(capacity * 1000, observations)
}

pub fn small_fleet() -> Fleet {
  a = curve_seen_at(1000, [(300, 80), (600, 120)])
  b = curve_seen_at(1000, [(300, 70), (600, 100)])
  Fleet { curves: [a, b, curve_seen_at(1000, [])], standby: [0, 0, 0] }
}

fn lineup_for(mark: u8) -> Lineup {
  match mark {
    'a' => lineup_of([0])
    'b' => lineup_of([1])
    'c' => lineup_of([2])
    '2' => lineup_of([0, 1])
    else => nobody
  }
}

pub fn lineups_in(picture: Str) -> List<Lineup> { picture.bytes.map(mark => lineup_for(mark)) }

// The second picture has the chillers that are out of service.
pub fn snapshots_in(picture: Str, out: Str = "") -> List<Snapshot?> {
  List.filled_by(picture.size, at => snapshot_for(picture[at], out.bytes.get(at) else '.'))
}

fn snapshot_for(mark: u8, out: u8) -> Snapshot? {
  power = match mark {
    '?' => return none
    '.' => 0
    'a' => 120_000
    '2' => 150_000
    else => 100_000
  }

  demand = Demand { load: if mark == '.' { 0 } else { 600_000 }, band: 0, out: lineup_for(out) }
  Snapshot { running: lineup_for(mark), demand, metered: power, baseline: power }
}
