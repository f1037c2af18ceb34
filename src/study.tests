fn study_of(plan_text: Str) -> Study { Study(plan.parse(plan_text)) }

fn measured(seed: Int, values: [F64]) -> Run {
  Run { seed, took_ms: 1000, outcome: :measured(values.map(value => Value(value))) }
}

fn failed(seed: Int) -> Run {
  Run { seed, took_ms: 1000, outcome: :failed(:missing("A1 125", 1)) }
}

test "identical values aren't precise before the minimum, and failures don't count toward it" {
  var study = study_of("min-runs 3\nA1 125 1")
  for run in [measured(1, [2.0]), measured(2, [2.0]), failed(3)] { study.record(run) }
  expect not study.is_precise()
  study.record(measured(4, [2.0]))
  expect study.is_precise()
}

test "one wide interval is enough to keep a study from being precise" {
  var study = study_of("min-runs 2\nA1 125 1\nA1 250 1\nA1 500 1")
  var values = [0.0, 0.0, 0.0]
  study.record(measured(1, values))
  values[each(0..3)] = 1.0
  study.record(measured(2, values))
  expect not study.is_precise()
}

test "quick runs wait for a slow one with an earlier seed" {
  var study = study_of("min-runs 2\nA1 125 1")
  for seed in 2..=4 { study.record(measured(seed, [1.0])) }
  expect study.counted.is_empty() and not study.is_precise()
  study.record(measured(1, [101.0]))
  expect study.counted == [1, 2, 3, 4] and study.estimates[0].mean.is_near(26.0, 1e-9)
}

test "a run with too few values, or a seed from before the first, isn't accepted" {
  study = study_of("first-seed 5\nA1 125 1\nA1 250 1")
  expect not study.accepts(measured(5, [1.0])) and not study.accepts(measured(4, [1.0, 1.0]))
  expect study.accepts(measured(5, [1.0, 1.0]))
}

type FewSeeds = Int where 1 <= it <= 6

test "runs in any order, with repeats, agree with a plain list" (
  arrivals: List<(FewSeeds, (i8, i8)?)>,
) {
  var study = study_of("A1 125 1\nA1 250 1"), firsts = Map<Int, (i8, i8)?>()
  for (seed, pair) in arrivals {
    run = if pair is some((a, b)) { measured(seed, [F64(a), F64(b)]) } else { failed(seed) }
    expect study.accepts(run) == not firsts.has(seed)
    if firsts.has(seed) { continue }
    study.record(run)
    firsts[seed] = pair
  }

  var counted = List<Int>(), totals = [0, 0]
  for seed in 1..=6 {
    if not firsts.has(seed) { break }
    (a, b) = firsts[seed] else continue
    counted.push(seed)
    totals = [totals[0] + a, totals[1] + b]
  }

  expect study.counted == counted and study.finished_count() == firsts.size
  expect Set.of(study.failures.keys()) == Set.of(firsts.keys().filter(seed => firsts[seed] is none))
  for index, total in totals {
    expect (study.estimates[index].mean * F64(counted.size)).is_near(F64(total), 1e-9)
  }
}
