// Studies for other modules' tests.
import ./estimate { Value }
import ./outcome { Outcome, Run }
import ./plan
import ./study { Study }

// The outcomes are for seeds 1, 2 and so on, and each run took a minute.
pub fn study_with(plan_text: Str, outcomes: [Outcome]) -> Study {
  var study = Study(plan.parse(plan_text))
  for index, outcome in outcomes {
    study.record(Run { seed: index + 1, took_ms: 60_000, outcome })
  }

  study
}

pub fn values(numbers: [F64]) -> Outcome { :measured(numbers.map(number => Value(number))) }

pub const csv_heading = "seat,band,mean,margin,tolerance,runs_needed,interval\n"
