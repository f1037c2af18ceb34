import ./samples { FewSeeds, failed, measured, study_with }

test "identical values aren't precise before the minimum, and failures don't count toward it" {
  var study = study_with("min-runs 3\nA1 125 1")
  for run in [measured(1, [2.0]), measured(2, [2.0]), failed(3)] { study.record(run) }
  expect not study.is_precise()
  study.record(measured(4, [2.0]))
  expect study.is_precise()
}

test "one wide interval is enough to keep a study from being precise" {
  var study = study_with("min-runs 2\nA1 125 1\nA1 250 1\nA1 500 1")
  var values = [0.0, 0.0, 0.0]
  study.record(measured(1, values))
  values[each(0..3)] = 1.0
  study.record(measured(2, values))
  expect not study.is_precise()
}

test "quick runs wait for a slow one with an earlier seed" {
  var study = study_with("min-runs 2\nA1 125 1")
  for seed in 2..=4 { study.record(measured(seed, [1.0])) }
  expect study.counted.is_empty() and not study.is_precise()
  study.record(measured(1, [101.0]))
  expect study.counted == [1, 2, 3, 4] and study.estimates[0].mean.is_near(26.0, 1e-9)
}

test "a run with too few values, or a seed from before the first, isn't accepted" {
  study = study_with("first-seed 5\nA1 125 1\nA1 250 1")
  expect not study.accepts(measured(5, [1.0])) and not study.accepts(measured(4, [1.0, 1.0]))
  expect study.accepts(measured(5, [1.0, 1.0]))
}

test "a retry counts at once, unless an earlier seed has never finished" {
  var study = study_with("A1 125 1")
  for run in [failed(1), failed(2), measured(3, [3.0]), failed(5)] { study.record(run) }
  for seed in [5, 2] { study.record(measured(seed, [F64(seed)])) }
  expect study.counted == [3, 2] and study.waiting.keys() == [5] and study.failures.keys() == [1]
  study.record(measured(4, [4.0]))
  expect study.counted == [3, 2, 4, 5] and study.estimates[0].mean.is_near(3.5, 1e-9)
}

test "runs in any order, with repeats, agree with a plain list" (
  arrivals: List<(FewSeeds, (i8, i8)?)>,
) {
  var study = study_with("A1 125 1\nA1 250 1"), latest = Map<Int, (i8, i8)?>()
  for (seed, pair) in arrivals {
    run = if pair is some((a, b)) { measured(seed, [F64(a), F64(b)]) } else { failed(seed) }
    has_succeeded = latest.has(seed) and latest[seed] is not none
    expect study.accepts(run) == not has_succeeded
    if has_succeeded { continue }
    study.record(run)
    latest[seed] = pair
  }

  var counted = List<Int>(), totals = [0, 0]
  for seed in 1..=6 {
    if not latest.has(seed) { break }
    (a, b) = latest[seed] else continue
    counted.push(seed)
    totals = [totals[0] + a, totals[1] + b]
  }

  // Only a retry counts out of order.
  if arrivals.all(((seed, pair)) => pair is not none or latest[seed] is none) {
    expect study.counted == counted
  }

  expect study.counted.sorted() == counted and study.finished_count() == latest.size
  expect Set.of(study.failures.keys()) == Set.of(latest.keys().filter(seed => latest[seed] is none))
  for index, total in totals {
    expect (study.estimates[index].mean * F64(counted.size)).is_near(F64(total), 1e-9)
  }
}
