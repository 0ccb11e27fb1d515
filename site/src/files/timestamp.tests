test parse {
  "1970-01-02 01:05"       => Timestamp { minute: 1505, seconds_past: 0, offset: none }
  " 1970/01/02 1:05:29 "   => Timestamp { minute: 1505, seconds_past: 29, offset: none }
  "1970-01-02T01:04:59.5"  => Timestamp { minute: 1505, seconds_past: -1, offset: none }
  "1970-01-02 01:04:30"    => Timestamp { minute: 1505, seconds_past: -30, offset: none }
  "1970-01-02T01:05:00Z"   => Timestamp { minute: 1505, seconds_past: 0, offset: 0 }
  "1970-01-02 01:05 -0530" => Timestamp { minute: 1505, seconds_past: 0, offset: -330 }
  "1970-01-02T01:05+02:00" => Timestamp { minute: 1505, seconds_past: 0, offset: 120 }
  "02/01/1970 01:05"       => none
  "1970-01-02 01:05 PM"    => none
  "1970-01-02 01:05:00 PM" => none
  "1970-02-30 01:05"       => none
  "1970-01-02 25:05"       => none
  "1970-01-02 01:60"       => none
  "0970-01-02 01:05"       => none
  "9970-01-02 01:05"       => none
  "1970-01-02"             => none
}

test is_in {
  "1970-01-02 01:05"              => true
  "121970-01-02T1:05Z"            => true
  "at 1970/01/02  1.05, or so"    => true
  "1970-01-02"                    => false
  "on 1970-01-02 2 pumps tripped" => false
  "geprüft, um 01:05"             => false
}

test "a time that's written reads back the same" (minute: u16, day: u16) {
  whole = Int(day) * minutes_a_day + minute
  expect parse(write(whole)) == Timestamp { minute: whole }
}
