// The loop that keeps the simulator busy until the study is precise or the budget ends.
import system
import tasks
import ./journal { Journal }
import ./outcome { Run }
import ./report
import ./simulator { Setup, Simulator }
import ./study { Study }

pub type Positive = Int where it >= 1

// `max_runs` is for the whole study, including failed runs and those from before a restart.
// `max_time` starts again at each restart.
pub data Budget { jobs: Positive, max_runs: Positive, max_time: Duration }

// A shutdown or a batch system signals every process, and the simulator may die a moment before
// this one hears of it. So a crash is believed only if no signal follows within this time.
const signal_lag = 100ms

// Also returns when the task is canceled. The runs that are then in progress leave no trace.
pub fn run(edit journal: Journal, setup: Setup, budget: Budget) {
  var simulator = Simulator(setup)
  repeat(edit journal, edit simulator, budget) catch e {
    simulator.stop()
    fail e
  }

  simulator.stop()
}

fn repeat(edit journal: Journal, edit simulator: Simulator, budget: Budget) {
  deadline = Clock.monotonic() + budget.max_time
  first_seed = Int(journal.study.plan.first_seed)
  var next_seed = journal.study.first_unfinished, progress = Progress { jobs: budget.jobs }
  if journal.study.finished_count() > 0 { progress.show(journal.study) }
  while not journal.study.is_precise()
      and not tasks.is_canceled()
      and Clock.monotonic() < deadline {
    if simulator.running_count() < budget.jobs and next_seed - first_seed < budget.max_runs {
      if journal.study.is_fresh(next_seed) {
        simulator.start(next_seed, journal.study.plan.targets)
      }

      next_seed += 1
      continue
    }

    if simulator.running_count() == 0 { return }
    tasks.limit_waits(deadline - Clock.monotonic(), () => simulator.wait())
    while simulator.next_finished() is some(run) {
      if may_have_been_interrupted(run) { return }
      tasks.uncanceled(forever, () => journal.record(run))
      progress.note(run, journal.study)
    }
  }
}

fn may_have_been_interrupted(run: Run) -> Bool {
  if run.outcome is :failed(:killed(_) | :exited(_, _)) { _ = tasks.sleep(signal_lag) }
  tasks.is_canceled()
}

// Keeps the user informed on standard error, which leaves standard output to the final report.
type Progress { jobs: Int, last_shown: MonotonicTime? = none }

const progress_interval = 1s

fn Progress.note(edit self, run: Run, study: Study) {
  if run.outcome is :failed(failure) {
    Log.line("seed {run.seed} failed: {system.unquoted_line(report.reason(failure))}")
  }

  if @last_shown is some(last) and Clock.monotonic() - last < progress_interval { return }
  @show(study)
}

fn Progress.show(edit self, study: Study) {
  Log.line("{system.unquoted_line(report.progress(study, @jobs))}")
  @last_shown = Clock.monotonic()
}
