import ./outcome { Outcome }
import ./samples { measured, run_with, study_with, values }

test "the possible shift is what the worse extreme would really do to the mean" (
  numbers: List<i8>,
  extra_failures: u8,
) {
  seen = numbers.map(number => F64(number)) + [0.0, 1.0]
  failures = Int(extra_failures) % 5 + 1
  successes = seen.map(number => values([number]))
  study = study_with("A1 125 1", successes + List.filled(failures, Outcome.failed(:timed_out)))

  var worst = 0.0
  for stand_in in seen {
    complete = study_with("A1 125 1", successes + List.filled(failures, values([stand_in])))
    worst = max(worst, (complete.estimates[0].mean - study.estimates[0].mean).abs())
  }

  expect possible_shift(study, 0) is some(shift) and shift.is_near(worst, 1e-9)
}

type LaterRun = unfinished | crashed | gave(i8)

// Seeds 1 and 2 give 0 and 1, and these runs follow. `crash` is what a crashed run gives.
fn study_ending_in(runs: [LaterRun], crash: Outcome) -> Study {
  var study = study_with("A1 125 1", [values([0.0]), values([1.0])])
  for index, run in runs {
    outcome = match run {
      :unfinished => continue
      :crashed => crash
      :gave(number) => values([F64(number)])
    }

    study.record(run_with(index + 3, outcome))
  }

  study
}

test "the possible shift is still what would really happen, whichever runs are unfinished" (
  runs: List<LaterRun>,
) {
  study = study_ending_in(runs, :failed(:killed(9)))
  estimate = study.estimates[0]
  var worst = 0.0
  for extreme in [estimate.lowest, estimate.highest] {
    worst =
      max(worst, (study_ending_in(runs, values([extreme])).estimates[0].mean - estimate.mean).abs())
  }

  expect (possible_shift(study, 0) else 0.0).is_near(worst, 1e-9)
}

test "runs that don't count yet don't hide a possible bias" {
  crash = Outcome.failed(:killed(9))
  var study = study_with("A1 125 0.9", [values([0.0]), values([4.0]), crash, crash])
  for seed in 6..=100 { study.record(measured(seed, [2.0])) }

  expect possible_shift(study, 0) == 1.0 and exceeds_tolerance(study, 0)
}

test "the warning counts the means at risk, and explains timeouts" {
  outcomes = [values([0.0, 0.0]), values([4.0, 4.0]), :failed(:timed_out), :failed(:killed(9))]
  text = warning(study_with("A1 125 0.9\nA1 250 1", outcomes), :ordinary)
  expect text.contains("2 of 4 runs failed (50.0%)") and text.contains("for 1 measurement,")
  expect text.contains("longer --timeout")
}

test "a study in which every run failed has no shift to show" {
  study = study_with("A1 125 1", [:failed(:killed(9))])
  expect possible_shift(study, 0) is none and warning(study, :ordinary).contains("(100.0%)")
}

test "one measurement that varies shows that the seed is used" {
  study = study_with("A1 125 1\nA1 250 1", [values([2.0, 1.0]), values([2.0, 3.0])])
  expect same_value_warning(study) is some(text) and not text.contains("seed")
  expect same_value_warning(study_with("A1 125 1", [values([2.0])])) is none
}
