// The loop that keeps the simulator busy until the study is precise or the budget ends.
import system
import tasks
import ./journal { Journal }
import ./outcome { Run }
import ./report
import ./simulator { Setup, Simulator }
import ./study { Study }

pub type Positive = Int where it >= 1

// `max_runs` is for the whole study, including failed runs and those from before a restart.
// `max_time` starts again at each restart.
pub data Budget { jobs: Positive, max_runs: Positive, max_time: Duration }

// A shutdown or a batch system signals every process, and the simulator may die a moment before
// this one hears of it. That can look like any failure, since a script around it may still exit
// with 0. So a failure is believed only if no signal follows within this time.
const signal_lag = 100ms

// A run that has ended, and may be saved once it's due. Until then it still takes up its job.
data Unsaved { run: Run, due: MonotonicTime }

fn Unsaved.new(take run: Run) -> Unsaved {
  lag = if run.outcome is :failed(_) { signal_lag } else { 0s }
  Unsaved { run, due: Clock.monotonic() + lag }
}

// Also returns when the task is canceled. The runs that are then unsaved leave no trace.
pub fn run(edit journal: Journal, setup: Setup, budget: Budget) {
  var simulator = Simulator(setup), progress = Progress { jobs: budget.jobs }
  if journal.study.finished_count() > 0 { progress.show(journal.study) }
  backlog = repeat(edit journal, edit simulator, edit progress, budget) catch e {
    simulator.stop()
    fail e
  }

  simulator.stop()
  for unsaved in backlog {
    _ = tasks.sleep(max(unsaved.due - Clock.monotonic(), 0s))
    if tasks.is_canceled() { return }
    save(edit journal, edit progress, unsaved.run)
  }
}

// Returns the runs that had ended, and weren't yet saved, when time ran out or a signal came.
//
// Time limits are only enforced in `simulator.wait`. So each turn saves or starts at most one run
// before it gets there, and waits for nothing else.
fn repeat(
  edit journal: Journal,
  edit simulator: Simulator,
  edit progress: Progress,
  budget: Budget,
) -> Deque<Unsaved> {
  deadline = Clock.monotonic() + budget.max_time
  first_seed = Int(journal.study.plan.first_seed)
  var next_seed = journal.study.first_unfinished, backlog = Deque<Unsaved>()
  while tasks.yield_now() and Clock.monotonic() < deadline {
    // An unsaved run may widen an interval again, so a precise study waits for those.
    is_precise = journal.study.is_precise()
    if is_precise and backlog.is_empty() { break }

    while not journal.study.is_fresh(next_seed) { next_seed += 1 }
    busy_jobs = simulator.running_count() + backlog.size
    var idle_time = 0s
    if backlog.first() is some(oldest) and oldest.due <= Clock.monotonic() {
      save(edit journal, edit progress, oldest.run)
      _ = backlog.pop_front()
    } else if not is_precise
        and busy_jobs < budget.jobs
        and next_seed - first_seed < budget.max_runs {
      simulator.start(next_seed, journal.study.plan.targets)
      next_seed += 1
    } else if busy_jobs > 0 {
      idle_time = min(deadline, backlog.first()?.due else deadline) - Clock.monotonic()
    } else {
      break
    }

    tasks.limit_waits(idle_time, () => simulator.wait())
    while simulator.next_finished() is some(run) { backlog.push_back(Unsaved(run)) }
  }

  backlog
}

fn save(edit journal: Journal, edit progress: Progress, run: Run) {
  tasks.uncanceled(forever, () => journal.record(run))
  progress.note(run, journal.study)
}

// Keeps the user informed on standard error, which leaves standard output to the final report.
type Progress { jobs: Int, last_shown: MonotonicTime? = none }

const progress_interval = 1s

fn Progress.note(edit self, run: Run, study: Study) {
  if run.outcome is :failed(failure) {
    Log.line("seed {run.seed} failed: {system.unquoted_line(report.reason(failure))}")
  }

  if @last_shown is some(last) and Clock.monotonic() - last < progress_interval { return }
  @show(study)
}

fn Progress.show(edit self, study: Study) {
  Log.line("{system.unquoted_line(report.progress(study, @jobs))}")
  @last_shown = Clock.monotonic()
}
