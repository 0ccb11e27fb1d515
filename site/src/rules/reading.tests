fn reading_of(flow: F64?, entering: F64?, leaving: F64?, kilowatts: F64?) -> Reading {
  Instruments { flow, entering, leaving, kilowatts }.reading()
}

test "cooling is the flow times the drop in temperature times water's heat capacity" {
  // 50 L/s × 5 K × 4.19 kJ/(L·K) is 1,047.5 kW.
  expect reading_of(50.0, 12.0, 7.0, 180.5) == Reading { power: 180_500, cooling: 1_047_500 }
}

test "water that warms up or runs backward is no cooling" {
  expect reading_of(50.0, 7.0, 7.2, 2.0).cooling == 0
  expect reading_of(-0.5, 7.0, 7.2, -0.2) == Reading { power: 0, cooling: 0 }
}

test "a missing or absurd figure loses only what depends on it" {
  expect reading_of(none, 12.0, 7.0, 180.0) == Reading { power: 180_000 }
  expect reading_of(50.0, -999.0, 7.0, 180.0) == Reading { power: 180_000 }
  expect reading_of(50.0, 12.0, 7.0, -1.0) == Reading { cooling: 1_047_500 }
  expect reading_of(50.0, 12.0, 7.0, 9999.0) == Reading { cooling: 1_047_500 }
  expect reading_of(F64.nan(), 12.0, 7.0, F64.infinity()) == Reading {}
}

test "a figure is believed up to its limits, and no further" {
  expect [-0.9, 5000.0].all(flow => reading_of(flow, 12.0, 7.0, 180.0).cooling is not none)
  expect [-1.0, 5001.0].all(flow => reading_of(flow, 12.0, 7.0, 180.0).cooling is none)
  expect [-0.9, 9000.0].all(power => reading_of(50.0, 12.0, 7.0, power).power is not none)
  expect [-1.0, 9001.0].all(power => reading_of(50.0, 12.0, 7.0, power).power is none)

  (degrees, is_believed) =
    each((-15.0, false), (0.0, false), (0.1, true), (50.0, true), (50.1, false))
  expect (reading_of(50.0, degrees, 7.0, 180.0).cooling is not none) == is_believed
  expect (reading_of(50.0, 12.0, degrees, 180.0).cooling is not none) == is_believed
}

test "one temperature of zero doesn't hide whether a chiller is running" {
  expect reading_of(50.0, 5.0, 0.0, 180.0).power == 180_000
  expect reading_of(50.0, 0.0, 7.0, 180.0).power == 180_000
}

test "a row of zeros is a lost connection, and not a stopped chiller" {
  expect reading_of(0.0, 0.0, 0.0, 0.0) == Reading {}
  expect reading_of(0.0, from_fahrenheit(0.0), from_fahrenheit(0.0), 0.0) == Reading {}
  expect reading_of(0.0, 15.0, 15.0, 0.0) == Reading { power: 0, cooling: 0 }
}
