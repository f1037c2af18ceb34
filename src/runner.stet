// The loop that keeps the simulator busy until the study is precise or the budget ends.
import ./journal { Journal }
import ./simulator { Setup, Simulator }

pub type Positive = Int where it >= 1

// `max_runs` is for the whole study, including failed runs and those from before a restart.
pub data Budget { jobs: Positive, max_runs: Positive }

pub fn run(edit journal: Journal, setup: Setup, budget: Budget) {
  var simulator = Simulator(setup)
  repeat(edit journal, edit simulator, budget) catch e {
    simulator.stop()
    fail e
  }

  simulator.stop()
}

fn repeat(edit journal: Journal, edit simulator: Simulator, budget: Budget) {
  first_seed = Int(journal.study.plan.first_seed)
  var next_seed = journal.study.first_unfinished
  while not journal.study.is_precise() {
    while simulator.running_count() < budget.jobs and next_seed - first_seed < budget.max_runs {
      if journal.study.is_fresh(next_seed) {
        simulator.start(next_seed, journal.study.plan.targets)
      }

      next_seed += 1
    }

    if simulator.running_count() == 0 { return }
    simulator.wait()
    while simulator.next_finished() is some(run) { journal.record(run) }
  }
}
