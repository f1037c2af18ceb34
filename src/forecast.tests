import ./outcome { Outcome, Run }
import ./samples { measured, study_with, values }

// A standard deviation of 1 takes 99 runs to reach a margin of 0.2.
fn spread() -> List<Outcome> {
  [values([-1.0, 7.0]), values([0.0, 7.0]), values([1.0, 7.0])]
}

test "the hardest measurement decides" {
  expect of(study_with("A1 125 0.2\nA1 250 0.2", spread())) == :about(96, 96.0 * 60.0)
}

test "the minimum run count decides if it's more" {
  expect of(study_with("min-runs 200\nA1 125 0.2\nA1 250 0.2", spread())) is :about(197, _)
}

test "runs are expected to fail as often as they have" {
  outcomes = spread() + [Outcome.failed(:repeated("A1 125"))]
  expect of(study_with("A1 125 0.2\nA1 250 0.2", outcomes)) is :about(128, _)
}

test "waiting runs needn't be run again, but the one that they wait for is still to come" {
  var study = study_with("min-runs 5\nA1 125 9\nA1 250 9", spread())
  for seed in 5..10 { study.record(measured(seed, [0.0, 7.0])) }

  expect of(study) is :about(1, _)
}

test "when there's no number to give" {
  expect of(study_with("A1 125 0.2", [values([1.0])])) is :too_early
  expect of(study_with("A1 125 1%\nA1 250 1", spread())) is :out_of_reach
  expect of(study_with("min-runs 3\nA1 125 9\nA1 250 9", spread())) is :done
}

test "the time of a try that was replaced is left out" {
  crash = Outcome.failed(:killed(9))
  var study = study_with("A1 125 0.2\nA1 250 0.2", [crash, crash, crash, crash])
  for index, outcome in spread() + [crash] {
    study.record(Run { seed: index + 1, took_ms: 1000, outcome })
  }

  expect of(study) == :about(128, 128.0)
}
