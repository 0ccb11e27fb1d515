test energy {
  0.4         => "0 kWh"
  -12.6       => "-13 kWh"
  9999.0      => "9,999 kWh"
  48_095.0    => "48.1 MWh"
  1_228_670.0 => "1,229 MWh"
}

test saving {
  0.0      => "0 kWh"
  0.2      => "under 1 kWh less"
  -125.0   => "125 kWh more"
  94_610.0 => "94.6 MWh less"
}

test exact_duration {
  0      => "0 min"
  600    => "10 h"
  60_040 => "1,000 h 40 min"
}

test duration {
  45     => "45 min"
  120    => "2 h"
  135    => "2 h 15 min"
  60_040 => "1,001 h"
}

test period {
  0, 1440   => "Thu 1 Jan 1970, 00:00 to 24:00"
  600, 1500 => "Thu 1 Jan 1970, 10:00 to Fri 01:00"
  0, 10_080 => "1 Jan 1970 to 7 Jan 1970"
}
