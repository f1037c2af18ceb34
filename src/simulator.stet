// Runs the user's simulator as child processes, and turns each one's end into a Run.
import children { Children }
import exec
import system
import tasks
import ./outcome { Failure, Outcome, Run }
import ./plan { Target }
import ./readings { Readings }
import ./stopwatch { Stopwatch }

// Wherever this is in an argument, the run's seed takes its place.
pub const seed_mark = "\{seed}"

// How long a run has between SIGTERM and SIGKILL.
pub const grace = 2s

// How long the processes that a run leaves behind have to finish, before they're killed.
const linger = 1s

// How much to keep from the end of a run's standard error.
const error_bytes = 300

pub data Setup { program: Setting, arguments: List<Text>, timeout: Duration }

// The simulator didn't start. That says nothing about the seed, so it isn't a failed run.
pub data CannotRun { reason: LogLine }

pub fn Setup.words(self) -> List<Text> { ["{@program}"] + @arguments }

pub fn Setup.has_seed(self) -> Bool { @arguments.any(argument => argument.contains(seed_mark)) }

fn Setup.command(self, seed: Int) -> Command {
  exec.any_program(@program, @arguments.map(argument => argument.replace(seed_mark, "{seed}")))
}

pub fn Setup.check_exists(self) {
  exec.check_exists(@command(0)) catch e { fail CannotRun { reason: "{e}" } }
}

type Running {
  started: Duration,  // by the stopwatch
  readings: Readings,
  errors: List<u8> = [],
  is_overdue: Bool = false,
}

// The runs in progress, by seed. Dropping this kills them.
pub type Simulator {
  setup: Setup,
  processes: Children<Int>,
  running: Map<Int, Running>,
  stopwatch: Stopwatch,
}

pub fn Simulator.new(take setup: Setup) -> Simulator {
  Simulator {
    setup,
    processes: Children<Int>.new(max_queued_bytes: 0),
    running: Map(),
    stopwatch: Stopwatch(),
  }
}

pub fn Simulator.running_count(self) -> Size { @running.size }

pub fn Simulator.start(edit self, seed: Int, targets: [Target]) {
  // In a tree, whatever the run starts is stopped with it, even if this program is killed. The
  // terminal's Ctrl-C doesn't reach it either, so that can't look like a crash.
  options = exec.Start { output: :pipe, error: :pipe, group: :tree(linger) }

  @running[seed] = Running { started: @stopwatch.read(), readings: Readings(targets) }
  started = exec.start(@setup.command(seed), options)
  if not @processes.add(seed, started, stop: exec.StopOptions { grace }) {
    panic("a seed isn't started while it's running")
  }
}

// Waits a short while for output or for a run to end, and begins to stop the runs that are overdue.
pub fn Simulator.wait(edit self) {
  tasks.limit_waits(@time_to_next_check(), () => @processes.wait())
  now = @stopwatch.read()
  for seed, edit run in @running {
    if not run.is_overdue and now - run.started >= @setup.timeout {
      run.is_overdue = true
      @processes.stop(seed)
    }
  }
}

fn Simulator.time_to_next_check(edit self) -> Duration {
  now = @stopwatch.read()
  var time = stopwatch.tick
  for _, run in @running {
    if not run.is_overdue { time = min(time, run.started + @setup.timeout - now) }
  }

  time
}

// Takes in the output that has arrived, and returns the runs that have ended.
pub fn Simulator.finished(edit self) -> List<Run> {
  var runs = List<Run>()
  while @processes.next() is some(event) {
    match event {
      :output(seed, bytes) => @running[seed].readings.add(bytes)
      :error(seed, bytes) => {
        edit errors = @running[seed].errors
        errors = copy concat([errors, bytes]).last_items(error_bytes)
      }
      :writable(_) => {}
      :exited(seed, result) => {
        run = @running.swap_remove(seed) else panic("only a run that was started can end")
        took_ms = (@stopwatch.read() - run.started).ms()
        if judge(run, result) is some(outcome) { runs.push(Run { seed, took_ms, outcome }) }
      }
    }
  }

  runs
}

// Stops the runs in progress, which leaves their seeds unused.
pub fn Simulator.stop(edit self) {
  @processes.stop_all()
  @running.clear()
}

// Returns none if it was this program that cut the run short.
fn judge(take run: Running, ending: exec.RunResult) -> Outcome? {
  // Values are taken only from a run that ended well, whatever another had printed.
  claim if succeeds and result is some(:measured(_)) {
    ending.status is :exited(0) and ending.complete
  }

  failure: Failure = match ending.status {
    :exited(0) if ending.complete => return run.readings.finish()
    :exited(0) => :left_processes
    :exited(code) => :exited(code, last_line(run.errors))
    :killed(signal) => :killed(signal)
    :canceled if run.is_overdue => :timed_out
    :needs_terminal => :needed_terminal
    :canceled | :failed(:canceled) => return none
    :not_runnable => fail CannotRun { reason: "it isn't a program" }
    :failed(cause) => fail CannotRun { reason: "{cause}" }
    :timed_out | :too_large => panic("the child was started with no limits")
  }

  :failed(failure)
}

fn last_line(errors: [u8]) -> Text {
  text = errors.utf8_lossy()
  text.trim().lines().last() else ""
}
