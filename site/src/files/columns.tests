fn layout_of(line: Str) -> Layout { read_layout(line.split(',').list().map(cell => Text(cell))) }

test "columns are found in any order, under their usual names and units" {
  layout = layout_of(
    "Time,Big one kW,Big one CHW supply temp [°F],Big one flow (gpm),Big_one_return (deg C)"
  )

  expect layout.chillers == [
    ChillerColumns {
      name: "Big one",
      flow: Column { position: 3, unit: :gallons_a_minute },
      entering: Column { position: 4, unit: :celsius },
      leaving: Column { position: 2, unit: :fahrenheit },
      power: Column { position: 1, unit: :kilowatts },
    },
  ]
}

test "the condenser's temperature is kept apart, and other columns are listed as ignored" {
  layout = layout_of(
    "t,A condenser flow,Condenser (F),A flow (m³/h),A entering,A leaving,A power,Tower power,Notes"
  )

  expect layout.condenser == Column { position: 2, unit: :fahrenheit }
  expect layout.chillers[0].flow == Column { position: 3, unit: :cubic_meters_an_hour }
  expect layout.ignored == ["A condenser flow", "Notes", "Tower power"]
}

test "the weather is the water that enters the condenser, and not what leaves it" {
  layout = layout_of("t,Condenser leaving,Condenser entering,A flow,A entering,A leaving,A power")
  expect layout.condenser?.position == 2
}

test "headings that can't be trusted are refused" {
  expect layout_of("date,amount") fails HeadingError.no_chillers
  expect layout_of("t,A flow,A entering,A power") fails HeadingError.missing("A", :leaving)
  expect layout_of("t,A flow,A entering,A return") fails HeadingError.repeated("A return")
  expect layout_of("t,A flow (kg/h),A power") fails HeadingError.unknown_unit("A flow (kg/h)")

  seven = List.filled_by(7, n => ",C{n} flow,C{n} entering,C{n} leaving,C{n} power").join("")
  expect layout_of("t{seven}") fails HeadingError.too_many_chillers(7)
}

test "a unit counts even without brackets, and a percentage isn't kilowatts" {
  layout = layout_of("t,A_flow_gpm,A entering,A leaving,A power")
  expect layout.chillers[0].flow.unit == :gallons_a_minute
  expect layout_of("t,A flow,A entering,A leaving,A power (%)") fails HeadingError.unknown_unit(
    "A power (%)"
  )
}

// The unit that's read for one column of a file, or none if the file is refused for it.
fn unit_read(title: Str, heading: Str) -> Unit? {
  titles = ["Condenser", "F flow", "F entering", "F leaving", "F power"]
  headings = titles.map(each => if each == title { Text(heading) } else { Text(each) })
  layout = layout_of("t,{headings.join(",")}") catch :unknown_unit(_) { return none }
  only = layout.chillers[0]
  columns = [layout.condenser, only.flow, only.entering, only.leaving, only.power]
  columns[try titles.find(title)]?.unit
}

test "however a unit is attached, it's read as what it says or not at all" {
  style = each("T (U)", "T(U)", "T [U]", "T U", "T_U", "T - U", "T avg U", "T avg (U)")
  cases: List<(Str, Unit?, List<Str>)> = [
    ("F flow", :liters_a_second, ["L/s", "lps", "l_s"]),
    ("F flow", :cubic_meters_an_hour, ["m³/h", "m3/h", "m3_h"]),
    ("F flow", :gallons_a_minute, ["gpm", "GPM"]),
    ("F flow", none, ["%", "L/min", "kg/h", "m³/s", "л/мин"]),
    ("F entering", :celsius, ["°C", "C", "deg C", "℃"]),
    ("F leaving", :fahrenheit, ["°F", "F", "degF", "℉"]),
    ("F leaving", none, ["K", "%"]),
    ("F power", :kilowatts, ["kW"]),
    ("F power", :watts, ["W"]),
    ("F power", none, ["%", "MW", "kWh", "A", "hp", "Вт"]),
    ("Condenser", :celsius, ["°C", "℃"]),
    ("Condenser", :fahrenheit, ["°F", "deg F", "℉"]),
    ("Condenser", none, ["K", "%", "kPa"]),
  ]

  for (title, unit, spellings) in cases {
    for spelling in spellings {
      heading = style.replace("T", title).replace("U", spelling)
      expect (heading, unit_read(title, heading)) == (heading, unit)
    }
  }
}

test "the condenser's other figures aren't taken for the weather" {
  other = each("Condenser approach (°C)", "CW setpoint", "Conductivity", "Condenser valve (%)")
  layout = layout_of("t,{other},Condenser water inlet temp,A flow,A entering,A leaving,A power")
  expect layout.condenser?.position == 2 and layout.ignored == [other]
}

test "the condenser's columns are known by a shortened name too" {
  layout = layout_of("t,A CondWater flow,A CondWater entering,A flow,A entering,A leaving,A power")
  expect layout.chillers.size == 1 and layout.condenser?.position == 2
}

test "every unit converts to the metric one" {
  expect Unit.cubic_meters_an_hour.to_metric(180.0).is_near(50.0, 0.001)
  expect Unit.gallons_a_minute.to_metric(1000.0).is_near(63.09, 0.001)
  expect Unit.fahrenheit.to_metric(50.0).is_near(10.0, 0.001)
  expect Unit.watts.to_metric(2500.0) == 2.5
}
