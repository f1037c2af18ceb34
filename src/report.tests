import ./outcome { Outcome, Run }
import ./samples { study_with, values }

fn three_runs() -> List<Outcome> {
  [values([1.9, 1.0, -1.0]), values([2.0, 2.0, 0.0]), values([2.1, 3.0, 1.0])]
}

test "the table has the hardest measurement first" {
  expect full(study_with("min-runs 3\nA1 125 25%\nA1 250 0.2\nB1 125 3", three_runs())) == """
    Seat  Band   Mean    +/-  Tolerance  Runs needed  Interval
    A1    250    2.00   2.48        0.2           99  too wide
    A1    125   2.000  0.248        25%            3  ok
    B1    125    0.00   2.48          3            3  ok

    Runs: 3 counted, 0 failed.
    Most work: A1 250.
    Forecast: about 96 runs to go, or 96 min with 1 job.
    Not precise: too wide at 95% confidence for 1 of 3 measurements.

    """
}

test "a tolerance that's out of reach is the hardest of all" {
  text = full(study_with("A1 125 1\nA1 250 0.001\nB1 125 5%", three_runs()))
  expect text.lines()[1].starts_with("B1") and text.lines()[1].contains("out of reach")
  expect text.contains("Forecast: a tolerance looks out of reach.")
}

test "narrow intervals aren't called precise before the minimum run count" {
  targets = "A1 125 9\nA1 250 9\nB1 125 9"
  expect full(study_with("min-runs 4\n{targets}", three_runs()))
    .ends_with("\nNot precise: at least 4 runs have to count.\n")
  expect full(study_with("min-runs 3\n{targets}", three_runs()))
    .ends_with("\nPrecise: every interval is within its tolerance at 95% confidence.\n")
}

test "a study with no runs" {
  expect full(study_with("A1 125 1", [])) == """
    Seat  Band  Mean  +/-  Tolerance  Runs needed  Interval
    A1    125      -    -          1            -  none yet

    Runs: 0 counted, 0 failed.
    Forecast: too early to say how many more runs are needed.
    Not precise: at least 10 runs have to count.

    """
}

test "every failed seed is listed with its reason" {
  missing: Outcome = :failed(:missing("A1 125", 1))
  text =
    full(study_with("A1 125 1", [missing, values([1.0]), :failed(:repeated("A1 125")), missing]))
  expect text.contains("""
    Failed runs:
      seeds 1, 4: no value for A1 125
      seed 3: more than one value for A1 125
    """)
}

test "runs that don't count yet are mentioned" {
  var study = study_with("A1 125 1", [values([1.0])])
  study.record(Run { seed: 3, took_ms: 0, outcome: values([1.0]) })
  expect full(study).contains("Runs: 1 counted, 0 failed, 1 waiting for seed 2.")
}

test "a precise study with a failed run says that it may be biased" {
  outcomes = three_runs() + [Outcome.failed(:killed(11))]
  expect full(study_with("min-runs 3\nA1 125 25%\nA1 250 9\nB1 125 3", outcomes)) == """
    Seat  Band   Mean    +/-  Tolerance  Runs needed  Interval  Possible bias
    A1    125   2.000  0.248        25%            3  ok        0.0250
    B1    125    0.00   2.48          3            3  ok        0.250
    A1    250    2.00   2.48          9            2  ok        0.250

    Failed runs:
      seed 4: killed by signal 11

    Warning: failed runs could bias the answer.
      1 of 4 runs failed (25.0%), and the intervals only describe the others.
      Possible bias is how far a mean would move if the failed runs had all given the most
      extreme value seen so far. Their real values could be further out still.

    Runs: 3 counted, 1 failed.
    Most work: A1 125.
    Precise: every interval is within its tolerance at 95% confidence, but failed runs may bias it.

    """
}

test "a possible bias beyond the tolerance is marked" {
  outcomes = three_runs() + [Outcome.failed(:timed_out)]
  text = full(study_with("A1 125 1\nA1 250 0.2\nB1 125 1", outcomes))
  expect text.lines()[1].ends_with("too wide  0.250 !") and text.count(" !\n") == 1
}

test "a simulator that seems to ignore its seed gets a warning" {
  expect full(study_with("A1 125 1", [values([2.0]), values([2.0])])).contains("the same values")
}
