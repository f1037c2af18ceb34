// One measurement's running mean, and how uncertain that mean still is.
import ./student { Confidence }

// What a run measured. The range leaves out infinities and NaN, and keeps the sums below finite.
pub type Value = F64 where it.abs() <= 1e300

// How far an interval may reach on each side of its mean.
pub type Tolerance = absolute(Amount) | percent_of_mean(Amount)
pub type Amount = F64 where 0.0 < it <= 1e300

pub fn Tolerance.allowed(self, mean: F64) -> F64 {
  match self {
    :absolute(amount) => amount
    :percent_of_mean(percent) => mean.abs() * (percent / 100.0)
  }
}

pub type Estimate {
  pub readonly count: Int = 0,
  pub readonly mean: F64 = 0.0,
  pub readonly lowest: F64 = F64.infinity(),
  pub readonly highest: F64 = -F64.infinity(),
  // The root of the sum of the squared distances from the mean. The sum itself would round to 0
  // for tiny values, which would then look perfectly precise.
  scatter: F64 = 0.0,
}

// Whether the mean and its interval come from these values, and from nothing else.
pub spec fn Estimate.summarizes(self, values: [Value]) -> Bool {
  @count == values.size
    and identical(@mean, mean_of(values))
    and identical(@scatter, scatter_of(values))
}

spec fn mean_of(values: [Value]) -> F64 {
  last = values.last() else return 0.0
  earlier_mean = mean_of(values[..values.size - 1])
  earlier_mean + (last - earlier_mean) / count_of(values)
}

spec fn scatter_of(values: [Value]) -> F64 {
  last = values.last() else return 0.0
  earlier = values[..values.size - 1]
  weight = (count_of(earlier) / count_of(values)).sqrt()
  scatter_of(earlier).hypot((last - mean_of(earlier)) * weight)
}

// A proof's list may be longer than any real one.
spec fn count_of(values: [Value]) -> F64 { F64(min(values.size, Int.max_value())) }

pub fn Estimate.new() -> Estimate { Estimate {} }

// This is Welford's method, which stays accurate when the values are large and close together.
pub fn Estimate.add(edit self, value: Value) {
  claim every values: List<Value> {
    if (old self).summarizes(values) { @summarizes(values + [value]) }
  }

  earlier = F64(@count)
  @count += 1
  @lowest = min(@lowest, value)
  @highest = max(@highest, value)
  distance = value - @mean
  @mean += distance / F64(@count)
  @scatter = @scatter.hypot(distance * (earlier / F64(@count)).sqrt())
}

// One run can't show how the values vary.
pub const runs_for_interval = 2

// How far the interval reaches on each side of the mean.
pub fn Estimate.margin(self, confidence: Confidence) -> F64? {
  if @count < runs_for_interval { return none }
  @margin_after(@count, confidence)
}

// What the margin would be after this many runs, if the values went on varying as they have.
fn Estimate.margin_after(self, runs: Int, confidence: Confidence) -> F64 {
  standard_deviation = @scatter / F64(@count - 1).sqrt()
  confidence.factor(runs) * (standard_deviation / F64(runs).sqrt())
}

pub fn Estimate.meets(self, tolerance: Tolerance, confidence: Confidence) -> Bool {
  @margin(confidence) is some(margin) and margin <= tolerance.allowed(@mean)
}

// A forecast of more runs than this is reported as out of reach.
pub const furthest_forecast = 1_000_000_000_000

// The fewest runs in all that would meet the tolerance, going by the values so far. It's none if
// they are too few to tell, or if the tolerance is out of reach.
pub fn Estimate.runs_needed(self, tolerance: Tolerance, confidence: Confidence) -> Int? {
  if @count < runs_for_interval { return none }
  allowed = tolerance.allowed(@mean)
  if @margin_after(furthest_forecast, confidence) > allowed { return none }

  var too_few = 1, enough = furthest_forecast
  while enough - too_few > 1 {
    runs = too_few + (enough - too_few) / 2
    if @margin_after(runs, confidence) <= allowed { enough = runs } else { too_few = runs }
  }

  enough
}
