// Figures, times and lineups as the page writes them.
import time
import ./files/timestamp { clock_text, date_of }
import ./rules/lineup { Lineup }
import ./rules/log { Log, minutes_a_day }

const weekdays = ["Mon", "Tue", "Wed", "Thu", "Fri", "Sat", "Sun"]

pub fn whole(number: F64) -> Text { number.round().to_int_clamped().with_commas() }

pub fn kilowatts(watts: Int) -> Text { "{whole(F64(watts) / 1000.0)} kW" }

pub fn energy(kilowatt_hours: F64) -> Text {
  if kilowatt_hours.abs() < 10_000.0 { return "{whole(kilowatt_hours)} kWh" }
  if kilowatt_hours.abs() < 100_000.0 { return "{(kilowatt_hours / 1000.0).to_fixed(1)} MWh" }
  "{whole(kilowatt_hours / 1000.0)} MWh"
}

// A loss is negative. One that's too small to show still says which way it goes.
pub fn saving(kilowatt_hours: F64) -> Text {
  if kilowatt_hours == 0.0 { return "0 kWh" }
  amount = if kilowatt_hours.abs() < 0.5 {
    Text("under 1 kWh")
  } else {
    energy(kilowatt_hours.abs())
  }

  "{amount} {if kilowatt_hours > 0.0 { "less" } else { "more" }}"
}

pub fn percent(part: F64, all: F64) -> Text {
  "{(if all > 0.0 { 100.0 * part / all } else { 0.0 }).to_fixed(1)}%"
}

pub fn duration(minutes: Int) -> Text {
  if minutes >= 600 { "{whole(F64(minutes) / 60.0)} h" } else { exact_duration(minutes) }
}

pub fn exact_duration(minutes: Int) -> Text {
  if minutes < 60 { return "{minutes} min" }
  hours = "{(minutes / 60).with_commas()} h"
  if minutes % 60 == 0 { hours } else { "{hours} {minutes % 60} min" }
}

pub fn month(date: time.Date) -> Str { time.month_names[date.month - 1][..3] }

pub fn day(minute: Int) -> Text {
  date = date_of(minute)
  "{date.day} {month(date)} {date.year}"
}

pub fn weekday(minute: Int) -> Str { weekdays[date_of(minute).weekday() - 1] }

pub fn moment(minute: Int) -> Text { "{weekday(minute)} {day(minute)}, {clock_text(minute)}" }

// The time from `from` until just before `to`.
pub fn period(from: Int, to: Int) -> Text {
  if to - from > 3 * minutes_a_day { return "{day(from)} to {day(to - 1)}" }
  if date_of(from) != date_of(to - 1) { return "{moment(from)} to {weekday(to)} {clock_text(to)}" }
  "{moment(from)} to {if to % minutes_a_day == 0 { Text("24:00") } else { clock_text(to) }}"
}

pub fn lineup(log: Log, chillers: Lineup) -> Text {
  names = chillers.members().map(chiller => log.chillers[chiller].name)
  if names.is_empty() { "None" } else { names.join(" + ") }
}
