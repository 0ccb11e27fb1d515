// Times as loggers write them, such as "2026-07-14 09:35" or "2026-07-14T09:35:00+02:00".
import time
import ../rules/log { minutes_a_day }

const date_size = 10

// The minute is on the writer's own clock, which is `offset` minutes ahead of UTC if it says so.
// It's the nearest one, so the seconds past it are from -30 to 29.
pub data Timestamp { minute: Int, seconds_past: Int = 0, offset: Int? = none }

pub fn minute_of(date: time.Date) -> Int { date.day_number() * minutes_a_day }

pub fn date_of(minute: Int) -> time.Date {
  time.Date.from_day_number(minute.floor_div(minutes_a_day))
}

// The year has to come first, since 03/04 is March in one country and April in another.
pub fn parse(text: Str) -> Timestamp? {
  (day_text, some(rest)) = text.trim().replace("T", " ").cut(' ') else return none
  date = try time.Date.parse(day_text.replace("/", "-"))
  if not (1900 <= date.year <= 2200) { return none }

  clock_end = rest.bytes.find_where(mark => mark is 'Z' | '+' | '-') else rest.size
  seconds = try parse_clock(rest[..clock_end].trim())
  (minute, seconds_past) = (minute_of(date) + (seconds + 30) / 60, (seconds + 30) % 60 - 30)
  zone = rest[clock_end..]
  if zone.is_empty() { return Timestamp { minute, seconds_past } }
  Timestamp { minute, seconds_past, offset: try parse_offset(zone) }
}

// Whether there's a date with a time of day anywhere in the text, even one that parse would refuse.
pub fn is_in(text: Str) -> Bool {
  for at in date_size..text.size {
    if text[at] is ' ' | 'T'
        and time.Date.parse(text.bytes[at - date_size..at].replace("/", "-")) is not none
        and begins_with_clock(text[at + 1..].trim()) {
      return true
    }
  }

  false
}

// Any mark will do between the hours and the minutes.
fn begins_with_clock(text: Str) -> Bool {
  mark = text.bytes.find_where(byte => not byte.is_digit()) else return false
  1 <= mark <= 2 and text.bytes.get(mark + 1) is some('0'..='9')
}

// Gives whole seconds since midnight.
fn parse_clock(text: Str) -> Int? {
  (hour_text, some(rest)) = text.cut(':') else return none
  (minute_text, second_text) = rest.cut(':')
  (hour, minute) = (try hour_text.parse_digits(10), try minute_text.parse_digits(10))
  second = try (second_text else "0").to_float()
  if hour > 24 or minute > 59 or not (0.0 <= second <= 60.0) { return none }
  (hour * 60 + minute) * 60 + try second.floor().to_int()
}

fn parse_offset(text: Str) -> Int? {
  if text == "Z" { return 0 }
  digits = text[1..].replace(":", "")
  if text[0] == 'Z' or digits.size != 4 { return none }
  number = try digits.parse_digits(10)
  minutes = number / 100 * 60 + number % 100
  if text[0] == '-' { -minutes } else { minutes }
}

pub fn clock_text(minute: Int) -> Text {
  of_day = minute.floor_mod(minutes_a_day)
  "{(of_day / 60).zero_pad(2)}:{(of_day % 60).zero_pad(2)}"
}

pub fn offset_text(offset: Int) -> Text {
  (hours, minutes) = (offset.abs() / 60, offset.abs() % 60)
  "UTC{if offset < 0 { "-" } else { "+" }}{hours.zero_pad(2)}:{minutes.zero_pad(2)}"
}

pub fn write(minute: Int) -> Text { "{date_of(minute)} {clock_text(minute)}" }
