// Each pair is a load and a power in kilowatts, for a chiller whose cells are 25 kW wide.
fn curve_of(pairs: [(Int, Int)], band: Band = 7) -> Curve {
  observations =
    pairs.map(((load, power)) => { Observation { load: load * 1000, power: power * 1000, band } })

  Curve.learn(1_000_000, observations)
}

const around_half_load = [(505, 101), (510, 102), (515, 103), (520, 130), (510, 85)]

test "a chiller is credited with its median efficiency, whatever the odd reading says" {
  curve = curve_of(around_half_load)
  expect curve.power_at(505_000, 7) == 101_000
  expect curve.power_at(520_000, 7) == 104_000
  expect curve.cells_in(7).map(cell => (cell.count, cell.typical.efficiency())) == [(5, 5.0)]
}

test "nothing is credited beyond the loads that were seen, even by a watt" {
  curve = curve_of(around_half_load)
  expect curve.power_at(504_999, 7) is none
  expect curve.power_at(520_001, 7) is none
  expect curve.power_at(900_000_000, 7) is none
}

test "nothing is credited between two distant loads, or in other weather" {
  curve = curve_of(List.filled(5, (300, 70)) + List.filled(5, (800, 130)))
  expect (curve.power_at(300_000, 7), curve.power_at(800_000, 7)) == (70_000, 130_000)
  expect curve.power_at(550_000, 7) is none
  expect curve.power_at(300_000, 8) is none
}

test "four readings are too few to learn from" {
  expect curve_of(around_half_load[..4]).power_at(510_000, 7) is none
}

test band_of {
  20.9   => 6
  21.0   => 7
  47.9   => 15
  0.0    => 16
  -999.0 => 16
  none   => 16
}
