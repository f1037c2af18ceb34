const usual = Confidence(95.0)

fn estimate_of(values: [F64]) -> Estimate {
  var estimate = Estimate()
  for value in values { estimate.add(value) }
  estimate
}

fn margin_of(values: [F64]) -> F64 { estimate_of(values).margin(usual) else panic("too few") }

test "a worked example" {
  // The standard deviation is sqrt(2.5), and t is 2.7764 for four degrees of freedom.
  expect estimate_of([1.0, 2.0, 3.0, 4.0, 5.0]).mean == 3.0
  expect margin_of([1.0, 2.0, 3.0, 4.0, 5.0]).to_fixed(4) == "1.9632"
}

test "one run has no interval, and meets no tolerance" {
  estimate = estimate_of([1.0])
  expect estimate.margin(usual) is none and estimate.runs_needed(:absolute(1e300), usual) is none
  expect not estimate.meets(:absolute(1e300), usual)
}

test "the running figures match the textbook's two passes" (samples: List<i16>) {
  values = samples.map(sample => F64(sample) / 8.0) + [0.5, 1.5]
  count = F64(values.size)
  var total = 0.0, squares = 0.0
  for value in values { total += value }
  for value in values { squares += (value - total / count).powi(2) }

  margin = usual.factor(values.size) * (squares / (count - 1.0) / count).sqrt()
  expect estimate_of(values).mean.is_near(total / count, 1e-9)
  expect margin_of(values).is_near(margin, 1e-9)
}

test "the margin is right for values that are tiny, huge or far from zero" {
  plain = margin_of([-1.0, 0.0, 1.0])
  scale = each(1e-200, 1e300)
  expect (margin_of([-scale, 0.0, scale]) / scale).is_near(plain, 1e-9)
  expect margin_of([1e12 - 1.0, 1e12, 1e12 + 1.0]).is_near(plain, 1e-9)
}

test "a percentage is of the mean's size, whatever its sign" {
  estimate = estimate_of([-99.0, -100.0, -101.0])  // The margin is 2.484.
  expect estimate.meets(:percent_of_mean(2.5), usual)
  expect not estimate.meets(:percent_of_mean(2.4), usual)
}

test "a forecast for a known spread" {
  // With a standard deviation of 1, 1.985 / sqrt(99) is the first margin below 0.2.
  expect estimate_of([-1.0, 0.0, 1.0]).runs_needed(:absolute(0.2), usual) == 99
  expect estimate_of([5.0, 5.0, 5.0]).runs_needed(:absolute(0.2), usual) == 2
}

test "a percentage of a mean of zero is out of reach" {
  expect estimate_of([-1.0, 1.0]).runs_needed(:percent_of_mean(5.0), usual) is none
}

test "the forecast asks for more runs just when the tolerance isn't met" (
  samples: List<i8>,
  tenths: u8,
) {
  estimate = estimate_of(samples.map(sample => F64(sample)) + [0.0, 1.0])
  tolerance: Tolerance = :absolute((F64(tenths) + 1.0) / 10.0)
  needed = estimate.runs_needed(tolerance, usual) else panic("this is within reach")
  expect estimate.meets(tolerance, usual) == (needed <= estimate.count)
}
