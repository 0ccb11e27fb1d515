// What one chiller's instruments say at one time, and the cooling that follows from it.

// A gigawatt is beyond any building, so a larger number is a fault of the logger.
pub const most_watts = 1_000_000_000

// Water's density times its specific heat, at the temperatures of a chilled circuit.
const joules_per_liter_kelvin = 4190.0

pub type Watts = Int where 0 <= it <= most_watts

// Either part is none if its instruments said nothing that can be believed.
pub data Reading { power: Watts? = none, cooling: Watts? = none }

// The raw figures, in liters a second, degrees Celsius and kilowatts.
pub data Instruments { flow: F64?, entering: F64?, leaving: F64?, kilowatts: F64? }

pub fn Instruments.reading(self) -> Reading {
  // Cooling is only ever worked out from water that isn't ice.
  claim if result.cooling is not none {
    @entering is some(entering) and entering > 0.0 and @leaving is some(leaving) and leaving > 0.0
  }

  if @is_dropout() { return Reading {} }
  Reading { power: @power(), cooling: @cooling() }
}

// Some loggers write zeros when they lose contact, which would look like a stop and then a start.
// Chilled water is never at exactly zero on either scale, so the temperatures give them away.
fn Instruments.is_dropout(self) -> Bool {
  (some(entering), some(leaving)) = (@entering, @leaving) else return false
  is_zero_on_either_scale(entering) and is_zero_on_either_scale(leaving)
}

fn is_zero_on_either_scale(degrees: F64) -> Bool {
  degrees == 0.0 or degrees == from_fahrenheit(0.0)
}

pub fn from_fahrenheit(degrees: F64) -> F64 { (degrees - 32.0) / 1.8 }

// An idle meter may drift a little below zero, but a code such as -999 is no reading.
fn Instruments.power(self) -> Watts? {
  kilowatts = try within(@kilowatts, -0.9, 9000.0)
  to_watts(kilowatts * 1000.0)
}

// Water that leaves no colder than it came has not been cooled.
fn Instruments.cooling(self) -> Watts? {
  flow = try within(@flow, -0.9, 5000.0)
  drop = (try liquid(@entering)) - (try liquid(@leaving))
  to_watts(max(flow, 0.0) * drop * joules_per_liter_kelvin)
}

// Plain water would freeze at zero, so a thermometer that reads that or less has failed.
fn liquid(figure: F64?) -> F64? {
  degrees = try figure
  if 0.0 < degrees <= 50.0 { degrees } else { none }
}

fn within(figure: F64?, low: F64, high: F64) -> F64? {
  number = try figure
  if low <= number <= high { number } else { none }
}

fn to_watts(watts: F64) -> Watts? { Watts.of(try max(watts, 0.0).round().to_int()) }
