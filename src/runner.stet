// The loop that tries the chosen failed seeds again, and then keeps the simulator busy until the
// study is precise or the budget ends.
import io
import system
import tasks
import ./backlog { Backlog }
import ./inputs { Inputs }
import ./journal { Journal }
import ./outcome { Run }
import ./report
import ./simulator { Setup, Simulator }
import ./study { Study }

pub type Positive = Int where it >= 1

// `max_runs` counts the whole study's seeds, including failed ones and those from before a restart.
// `max_time` starts again at each restart.
pub data Budget { jobs: Positive, max_runs: Positive, max_time: Duration }

// `retries` are failed seeds, which are started in that order.
// Also returns when the task is canceled. The runs that are then unsaved leave no trace.
pub fn run(edit journal: Journal, setup: Setup, inputs: Inputs, budget: Budget, retries: [Int]) {
  claim before Backlog.add(_, _) { last Inputs.check returned true }

  var simulator = Simulator(setup), backlog = Backlog(), progress = Progress { jobs: budget.jobs }
  if journal.study.finished_count() > 0 { progress.show(journal.study) }
  repeat(
    edit journal,
    edit simulator,
    edit backlog,
    edit progress,
    inputs,
    budget,
    retries,
  ) catch e {
    simulator.stop()

    // Unless the trouble is with the journal, the runs that had ended can still be saved.
    if e is not io.Error(_) { save_all(edit journal, edit progress, edit backlog) }
    fail e
  }

  simulator.stop()
  save_all(edit journal, edit progress, edit backlog)

  // An edit is reported even if no run has ended since.
  _ = inputs.check(() => {})
}

// Time limits are only enforced in `simulator.wait`. So each turn saves or starts at most one run
// before it gets there, and waits no more than a moment for anything else.
fn repeat(
  edit journal: Journal,
  edit simulator: Simulator,
  edit backlog: Backlog,
  edit progress: Progress,
  inputs: Inputs,
  budget: Budget,
  retries: [Int],
) {
  deadline = Clock.monotonic() + budget.max_time
  first_seed = Int(journal.study.plan.first_seed)
  var next_seed = journal.study.first_unfinished
  var unstarted_retries = Deque.of(copy retries), unsaved_retries = Set.of(retries)
  while tasks.yield_now() and Clock.monotonic() < deadline {
    // An unsaved run may widen an interval again, so a precise study waits for those, and for
    // every retry.
    is_precise = journal.study.is_precise()
    if is_precise and backlog.count() == 0 and unsaved_retries.is_empty() { break }

    while not journal.study.is_fresh(next_seed) { next_seed += 1 }

    // A run keeps its job until it's saved, so that one job never starts a run that isn't needed.
    busy_jobs = simulator.running_count() + backlog.count()
    var idle_time = 0s
    if backlog.next_due() is some(due) and due <= Clock.monotonic() {
      run = backlog.next() else break
      save(edit journal, edit progress, run)
      _ = unsaved_retries.swap_remove(run.seed)
    } else if busy_jobs < budget.jobs and unstarted_retries.pop_front() is some(seed) {
      simulator.start(seed, journal.study.plan.targets)
    } else if not is_precise
        and busy_jobs < budget.jobs
        and next_seed - first_seed < budget.max_runs {
      simulator.start(next_seed, journal.study.plan.targets)
      next_seed += 1
    } else if busy_jobs > 0 {
      idle_time = min(deadline, backlog.next_due() else deadline) - Clock.monotonic()
    } else {
      break
    }

    tasks.limit_waits(idle_time, () => simulator.wait())
    take_in_runs(edit simulator, edit backlog, inputs, deadline)
  }
}

// Adds the runs that have ended to the backlog, if the input files are as they were. Those are read
// at once, since an edit could be undone by the time that a run is due.
fn take_in_runs(
  edit simulator: Simulator,
  edit backlog: Backlog,
  inputs: Inputs,
  deadline: MonotonicTime,
) {
  var ended = simulator.finished()
  while not ended.is_empty() {
    // A run that ends during the reading needs one of its own.
    var later = List<Run>()
    is_unchanged = inputs.check(() => {
      if Clock.monotonic() >= deadline { return }
      tasks.limit_waits(0s, () => simulator.wait())
      later.extend(simulator.finished())
    })

    if not is_unchanged { return }
    for run in ended { backlog.add(run) }
    ended = later
  }
}

fn save_all(edit journal: Journal, edit progress: Progress, edit backlog: Backlog) {
  while backlog.next() is some(run) { save(edit journal, edit progress, run) }
}

fn save(edit journal: Journal, edit progress: Progress, run: Run) {
  tasks.uncanceled(forever, () => journal.record(run))
  progress.note(run, journal.study)
}

// Keeps the user informed on standard error, which leaves standard output to the final report.
type Progress { jobs: Int, last_shown: MonotonicTime? = none }

const progress_interval = 1s

fn Progress.note(edit self, run: Run, study: Study) {
  if run.outcome is :failed(failure) {
    Log.line("seed {run.seed} failed: {system.unquoted_line(report.reason(failure))}")
  }

  if @last_shown is some(last) and Clock.monotonic() - last < progress_interval { return }
  @show(study)
}

fn Progress.show(edit self, study: Study) {
  Log.line("{system.unquoted_line(report.progress(study, @jobs))}")
  @last_shown = Clock.monotonic()
}
