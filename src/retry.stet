// Which of a study's failed seeds a command tries again.
import ./study { Study }

pub type Which = every_failure | timed_out | listed(Set<Int>)

pub Which is Shown {
  fn text(self) -> Text {
    match self {
      :every_failure => "all"
      :timed_out => "timed-out"
      :listed(seeds) => seeds.map(seed => "{seed}").join(",")
    }
  }
}

pub Which is FromText {
  misfit = "has to be all, timed-out or a list of seeds such as 5,6,31"

  fn read(text: Str) -> Which? {
    if text == "all" { return :every_failure }
    if text == "timed-out" { return :timed_out }
    var seeds = Set<Int>()
    for word in text.split(',') { seeds.add(try word.parse_digits(10)) }
    :listed(seeds)
  }
}

// A list named these seeds, and the study has no saved run for them.
pub data NeverSaved { seeds: List<Int> }

// Returns the seeds to try, lowest first.
pub fn Which.choose(self, study: Study) -> List<Int> {
  // It takes just the failed seeds that were asked for, each once.
  claim if succeeds {
    every seed: Int {
      result.has(seed)
        == (study.failures.get(seed) is some(failure) and match self {
          :every_failure => true
          :timed_out => failure is :timed_out
          :listed(seeds) => seeds.has(seed)
        })
    }
  }

  claim if succeeds {
    every i in 1..result.size { result[i - 1] < result[i] }
  }

  // It never takes a seed that has succeeded.
  claim if succeeds {
    every seed in result { not study.measured.has(seed) }
  }

  claim fails == @lists_unsaved_seed(study)

  @check_list(study)
  study.failures.keys().sorted().filter(seed => match self {
    :every_failure => true
    :timed_out => study.failures[seed] is :timed_out
    :listed(seeds) => seeds.has(seed)
  })
}

// Refuses a list just if one of its seeds has neither succeeded nor failed.
pub fn Which.check_list(self, study: Study) {
  claim fails == @lists_unsaved_seed(study)

  :listed(seeds) = self else return
  unknown = seeds.keys().filter(seed => seed < study.plan.first_seed or study.is_fresh(seed))
  if not unknown.is_empty() { fail NeverSaved { seeds: unknown.sorted() } }
}

spec fn Which.lists_unsaved_seed(self, study: Study) -> Bool {
  self is :listed(seeds) and any seed in seeds {
    not study.measured.has(seed) and not study.failures.has(seed)
  }
}
