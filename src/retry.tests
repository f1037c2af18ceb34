import ./outcome { Outcome }
import ./samples { run_with, study_with, values }

// Seed 5 has never finished, seed 6 is waiting for it, and seed 3's latest try crashed.
fn mixed_study() -> Study {
  late = Outcome.failed(:timed_out)
  var study = study_with("A1 125 1", [late, values([1.0]), late])
  for (seed, outcome) in [(10, late), (6, values([1.0])), (4, late), (3, :failed(:killed(9)))] {
    study.record(run_with(seed, outcome))
  }

  study
}

fn chosen_by(text: Str) -> List<Int> {
  (Which.read(text) else panic("it's well formed")).choose(mixed_study())
}

test chosen_by {
  "all"       => [1, 3, 4, 10]
  "timed-out" => [1, 4, 10]
  "10,3,2,10" => [3, 10]
  "2,6"       => []
}

expect chosen_by("1,47,5,0,47") fails NeverSaved { seeds } and seeds == [0, 5, 47]

test "nothing else is a choice" {
  expect Which.read(each("", "ALL", "timed_out", "all,5", "5,", ",5", "5,,6", "5, 6")) is none
  expect Which.read(each("-5", "+5", "5-7", "5.0", "99999999999999999999")) is none
}

test "a choice reads back as it's printed" {
  text = each("all", "timed-out", "5,6,31")
  expect Which.read(text)?.text() == text
}
