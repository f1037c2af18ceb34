test rounded {
  1.234567, 0.05      => "1.2346"
  -1234.567, 250.0    => "-1235"
  0.0, 0.05           => "0.0000"
  1.25, 0.0           => "1.25"
  123456.7, 5000.0    => "1.2346e+05"
  1.234567e-20, 5e-22 => "1.2346e-20"
  1e300, 0.05         => "1.0000000000000001e+300"
}

test rough_time {
  0.2     => "1 s"
  119.0   => "119 s"
  150.0   => "3 min"
  36000.0 => "10 h"
  1e6     => "12 days"
}
