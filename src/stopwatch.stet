// Measures time, leaving out any long stretch in which this program wasn't running its loop, as
// after Ctrl-Z. Nobody reads a run's output then, so the run is held up through no fault of its
// own.

// The stopwatch has to be read about this often, or it loses time.
pub const tick = 250ms

pub type Stopwatch { last_read: MonotonicTime, total: Duration = 0s }

pub fn Stopwatch.new() -> Stopwatch { Stopwatch { last_read: Clock.monotonic() } }

pub fn Stopwatch.read(edit self) -> Duration {
  now = Clock.monotonic()
  @total += min(now - @last_read, tick * 2)
  @last_read = now
  @total
}
