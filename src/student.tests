fn printed_factor(percent: Percent, runs: Int) -> Text {
  Confidence(percent).factor(runs).to_fixed(3)
}

// These come from published tables, whose degrees of freedom are one less than the runs.
test printed_factor {
  95.0, 2          => "12.706"
  95.0, 3          => "4.303"
  95.0, 4          => "3.182"
  95.0, 10         => "2.262"
  95.0, 31         => "2.042"
  95.0, 101        => "1.984"
  95.0, 121        => "1.980"
  95.0, 1000000000 => "1.960"
  50.0, 2          => "1.000"
  90.0, 6          => "2.015"
  99.0, 2          => "63.657"
  99.0, 21         => "2.845"
  99.9, 2          => "636.619"
  99.9, 121        => "3.373"
}

test "more runs always give a smaller factor, also where the expansion takes over" {
  confidence = Confidence(each(50.0, 95.0, 99.9999))
  for runs in 2..300 { expect confidence.factor(runs + 1) < confidence.factor(runs) }
}

test "the expansion agrees with the last factor that's solved for" {
  confidence = Confidence(each(50.0, 95.0, 99.9999))
  expanded = expanded_factor(confidence.normal_factor, F64(solved_degrees))
  expect (expanded / confidence.factor(solved_degrees + 1) - 1.0).abs() < 1e-7
}
