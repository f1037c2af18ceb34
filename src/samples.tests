// Runs and studies for other modules' tests.
import ./estimate { Value }
import ./outcome { Failure, Outcome, Run }
import ./plan
import ./study { Study }

// With so few, drawn runs often share a seed.
pub type FewSeeds = Int where 1 <= it <= 6

pub const csv_heading = "seat,band,mean,margin,tolerance,runs_needed,interval\n"

pub fn values(numbers: [F64]) -> Outcome { :measured(numbers.map(number => Value(number))) }

// Each sample run took a minute.
pub fn run_with(seed: Int, outcome: Outcome) -> Run { Run { seed, took_ms: 60_000, outcome } }

pub fn measured(seed: Int, numbers: [F64]) -> Run { run_with(seed, values(numbers)) }

pub fn failed(seed: Int, failure: Failure = :missing("A1 125", 1)) -> Run {
  run_with(seed, :failed(failure))
}

// The outcomes are for seeds 1, 2 and so on.
pub fn study_with(plan_text: Str, outcomes: [Outcome] = []) -> Study {
  var study = Study(plan.parse(plan_text))
  for index, outcome in outcomes { study.record(run_with(index + 1, outcome)) }
  study
}
