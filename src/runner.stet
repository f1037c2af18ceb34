// The loop that tries the chosen failed seeds again, and then keeps the simulator busy until the
// study is precise or the budget ends.
import io
import system
import tasks
import ./backlog { Backlog }
import ./inputs { Inputs }
import ./journal { Journal }
import ./outcome { Run }
import ./report
import ./schedule { Schedule }
import ./simulator { Setup, Simulator }
import ./study { Study }

pub type Positive = Int where it >= 1

// `max_runs` counts the whole study's seeds, including failed ones and those from before a restart.
// `max_time` starts again at each restart.
pub data Budget { jobs: Positive, max_runs: Positive, max_time: Duration }

// `retries` are failed seeds, which are started in that order. Returns those of which no try was
// saved, lowest first.
// Also returns when the task is canceled. The runs that are then unsaved leave no trace.
pub fn run(
  edit journal: Journal,
  setup: Setup,
  inputs: Inputs,
  budget: Budget,
  retries: [Int],
) -> List<Int> {
  claim before Backlog.add(_, _) { last Inputs.check returned :unchanged }

  var progress = Progress { jobs: budget.jobs }
  if journal.study.finished_count() > 0 { progress.show(journal.study) }
  var runner = Runner {
    schedule: Schedule(journal.study, retries, budget.max_runs),
    simulator: Simulator(setup),
    backlog: Backlog(),
    progress,
    inputs,
    jobs: budget.jobs,
    deadline: Clock.monotonic() + budget.max_time,
  }

  runner.repeat(edit journal) catch e {
    runner.simulator.stop()

    // Unless the trouble is with the journal, the runs that had ended can still be saved.
    if e is not io.Error(_) { runner.save_all(edit journal) }
    fail e
  }

  runner.simulator.stop()
  runner.save_all(edit journal)

  // An edit is reported even if no run has ended since.
  _ = inputs.check(() => {})
  runner.schedule.owed_retries.keys().sorted()
}

// A seed goes from the schedule to the simulator, and its run waits in the backlog to be saved.
type Runner {
  schedule: Schedule,
  simulator: Simulator,
  backlog: Backlog,
  progress: Progress,
  inputs: read Inputs,
  jobs: Positive,
  deadline: MonotonicTime,
}

type Step = save | start(seed: Int) | idle(Duration) | stop

// Time limits are only enforced in `simulator.wait`. So each turn saves or starts at most one run
// before it gets there, and waits no more than a moment for anything else.
fn Runner.repeat(edit self, edit journal: Journal) {
  while tasks.yield_now() and Clock.monotonic() < @deadline {
    var idle_time = 0s
    match @next_step(journal.study) {
      :save => {
        run = @backlog.next() else break
        @save(edit journal, run)
      }
      :start(seed) => @simulator.start(seed, journal.study.plan.targets)
      :idle(time) => idle_time = time
      :stop => break
    }

    tasks.limit_waits(idle_time, () => @simulator.wait())
    @take_in_runs()
  }
}

fn Runner.next_step(edit self, study: Study) -> Step {
  // An unsaved run may widen an interval again, so a precise study waits for those, and for every
  // retry.
  is_precise = study.is_precise()
  if is_precise and @backlog.count() == 0 and @schedule.owed_retries.is_empty() { return :stop }
  if @backlog.next_due() is some(due) and due <= Clock.monotonic() { return :save }

  // A run keeps its job until it's saved, so that one job never starts a run that isn't needed.
  busy_jobs = @simulator.running_count() + @backlog.count()
  if busy_jobs < @jobs and @schedule.next_seed(study, wants_fresh: not is_precise) is some(seed) {
    return :start(seed)
  }

  if busy_jobs == 0 { return :stop }
  :idle(min(@deadline, @backlog.next_due() else @deadline) - Clock.monotonic())
}

// Adds the runs that have ended to the backlog, if the input files are as they were. Those are read
// at once, since an edit could be undone by the time that a run is due.
fn Runner.take_in_runs(edit self) {
  var ended = @simulator.finished()
  while not ended.is_empty() {
    // A run that ends during the reading needs one of its own.
    var later = List<Run>()
    checked = @inputs.check(() => {
      if Clock.monotonic() >= @deadline { return }
      tasks.limit_waits(0s, () => @simulator.wait())
      later.extend(@simulator.finished())
    })

    if checked is :canceled { return }
    for run in ended { @backlog.add(run) }
    ended = later
  }
}

fn Runner.save_all(edit self, edit journal: Journal) {
  while @backlog.next() is some(run) { @save(edit journal, run) }
}

fn Runner.save(edit self, edit journal: Journal, run: Run) {
  // A retry stops being owed just when a run of it has been saved.
  claim succeeds == (Journal.record returned _)
  claim before Journal.record(_, recorded) { identical(recorded, run) }
  claim every seed: Int {
    @schedule.owed_retries.has(seed)
      == ((old @schedule.owed_retries).has(seed) and not (succeeds and seed == run.seed))
  }

  tasks.uncanceled(forever, () => journal.record(run))
  @schedule.note_saved(run.seed)
  @progress.note(run, journal.study)
}

// Keeps the user informed on standard error, which leaves standard output to the final report.
type Progress { jobs: Int, last_shown: MonotonicTime? = none }

const progress_interval = 1s

fn Progress.note(edit self, run: Run, study: Study) {
  if run.outcome is :failed(failure) {
    Log.line("seed {run.seed} failed: {system.unquoted_line(report.reason(failure))}")
  }

  if @last_shown is some(last) and Clock.monotonic() - last < progress_interval { return }
  @show(study)
}

fn Progress.show(edit self, study: Study) {
  Log.line("{system.unquoted_line(report.progress(study, @jobs))}")
  @last_shown = Clock.monotonic()
}
