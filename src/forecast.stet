// How much more work a study needs, if its runs go on as they have so far.
import ./study { Study }

pub type Forecast =
  | done
  | too_early
  | out_of_reach
  // The runs include those that can be expected to fail, and the seconds are for one at a time.
  | about(runs: Int, seconds: F64)

pub fn of(study: Study) -> Forecast {
  claim (result is :done) == study.is_precise()

  if study.is_precise() { return :done }
  if not study.has_intervals() { return :too_early }

  var needed: Int = study.plan.min_runs
  for index, estimate in study.estimates {
    tolerance = study.plan.targets[index].tolerance
    needed =
      max(needed, estimate.runs_needed(tolerance, study.plan.confidence) else return :out_of_reach)
  }

  // Even if the waiting runs will be enough, the one that they're waiting for has to finish.
  successes = study.counted.size + study.waiting.size
  successes_to_come = max(needed - successes, 1)

  finished = study.finished_count()
  runs = successes_to_come.mul_div(finished, successes, :up) else return :out_of_reach
  :about(runs, F64(runs) * study.seconds_spent() / F64(finished))
}
