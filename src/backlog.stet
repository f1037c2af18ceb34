// The runs that have ended, and are waiting to see whether it was a shutdown that ended them.
//
// A shutdown or a batch system signals every process, and the simulator may stop a moment before
// this one hears of it. That can look like any failure, or like a success if the simulator prints
// its values so far. So a run is believed only if no signal follows within `signal_lag`.
import tasks
import ./outcome { Run }

const signal_lag = 100ms

// A signal only cancels the task during a wait, and takes a moment to do so. If the program was
// held up, one that came in time may still be on its way.
const time_to_hear = 5ms

data Unsaved { run: Run, due: MonotonicTime }

// No signal had come by `quiet_until`.
pub type Backlog { runs: Deque<Unsaved>, quiet_until: MonotonicTime }

pub fn Backlog.new() -> Backlog { Backlog { runs: Deque(), quiet_until: Clock.monotonic() } }

pub fn Backlog.count(self) -> Size { @runs.size }

// Call this after the run has ended.
pub fn Backlog.add(edit self, take run: Run) {
  @runs.push_back(Unsaved { run, due: Clock.monotonic() + signal_lag })
}

pub fn Backlog.next_due(self) -> MonotonicTime? { @runs.first()?.due }

// Waits until the oldest run is due. Returns none if there's no run, or if a signal has come.
pub fn Backlog.next(edit self) -> Run? {
  due = try @next_due()
  if due > @quiet_until {
    _ = tasks.sleep(max(due - Clock.monotonic(), 0s))
    now = Clock.monotonic()
    if tasks.sleep(time_to_hear) is :woke { @quiet_until = now }
  }

  if tasks.is_canceled() { return none }
  (try @runs.pop_front()).run
}
