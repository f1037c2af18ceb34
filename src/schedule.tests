import ./samples { failed, measured, study_with }

// Seed 12 has never finished, and nor has any after 14.
fn study_with_gap() -> Study {
  var study = study_with("first-seed 10\nA1 125 1")
  for run in [failed(10), measured(11, [1.0]), measured(13, [1.0]), failed(14)] {
    study.record(run)
  }

  study
}

fn seeds_given(max_runs: Int, wants_fresh: Bool) -> List<Int> {
  study = study_with_gap()
  var schedule = Schedule(study, [10, 14], max_runs), seeds = List<Int>()
  while schedule.next_seed(study, wants_fresh) is some(seed) { seeds.push(seed) }
  seeds
}

test seeds_given {
  7, true  => [10, 14, 12, 15, 16]
  3, true  => [10, 14, 12]
  2, true  => [10, 14]
  7, false => [10, 14]
}

test "a retry is owed until it's saved, even once it has started" {
  study = study_with_gap()
  var schedule = Schedule(study, [10, 14], 7)
  expect schedule.next_seed(study, wants_fresh: true) == 10 and schedule.owed_retries.has(10)
  for seed in [10, 12] { schedule.note_saved(seed) }
  expect schedule.owed_retries.keys() == [14]
}
