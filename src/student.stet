// Student's t distribution, which says how wide an interval around a mean has to be.
import math { pi }

// A confidence level in percent. Beyond this range, the formulas below lose their accuracy.
pub type Percent = F64 where 50.0 <= it <= 99.9999

// Up to this many degrees of freedom a factor is solved for. Beyond it, an expansion is good to
// seven digits.
const solved_degrees = 100

pub type Confidence {
  pub readonly percent: Percent,
  normal_factor: F64,
  solved_factors: List<F64>,  // The first is for one degree of freedom.
}

pub fn Confidence.new(percent: Percent) -> Confidence {
  level = percent / 100.0
  normal_factor = solve(10.0, z => (z / F64(2).sqrt()).erf() >= level)
  solved_factors = List.filled_by(solved_degrees, index => {
    degrees = index + 1
    F64(degrees).sqrt() * solve(pi / 2.0, angle => coverage(angle, degrees) >= level).tan()
  })

  Confidence { percent, normal_factor, solved_factors }
}

// How many standard errors the interval reaches on each side of a mean of this many runs.
pub fn Confidence.factor(self, runs: Int) -> F64 {
  require runs >= 2

  degrees = runs - 1
  @solved_factors.get(degrees - 1) else expanded_factor(@normal_factor, F64(degrees))
}

// Finds by bisection the least number from 0 to `limit` that is enough.
fn solve(limit: F64, is_enough: fn(F64) -> Bool) -> F64 {
  var low = 0.0, high = limit
  for _ in 0..56 {
    middle = (low + high) / 2.0
    if is_enough(middle) { high = middle } else { low = middle }
  }

  high
}

// The chance that |t| is at most sqrt(degrees) * tan(angle). Abramowitz and Stegun, 26.7.3 and 4.
fn coverage(angle: F64, degrees: Int) -> F64 {
  cosine = angle.cos()
  is_odd = degrees % 2 == 1
  var sum = 0.0, term = if is_odd { cosine } else { 1.0 }
  for power in degrees % 2..degrees - 1 by 2 {
    sum += term
    term *= cosine * cosine * F64(power + 1) / F64(power + 2)
  }

  if is_odd { (angle + angle.sin() * sum) * 2.0 / pi } else { angle.sin() * sum }
}

// Corrects the normal distribution's factor z. Abramowitz and Stegun, 26.7.5.
fn expanded_factor(z: F64, degrees: F64) -> F64 {
  s = z * z
  g1 = (s + 1.0) / 4.0
  g2 = ((5.0 * s + 16.0) * s + 3.0) / 96.0
  g3 = (((3.0 * s + 19.0) * s + 17.0) * s - 15.0) / 384.0
  g4 = ((((79.0 * s + 776.0) * s + 1482.0) * s - 1920.0) * s - 945.0) / 92160.0
  z * (1.0 + (g1 + (g2 + (g3 + g4 / degrees) / degrees) / degrees) / degrees)
}
