import exec { FakeExec, FakeStreams, Script, ScriptStep, Scripts }

with Exec, Scripts = FakeExec.new(), Net = FakeStreams.new()

fn run_once(script: Script, timeout: Duration = 1m) -> Run {
  Exec.register("sim", script)
  arguments: List<Text> = ["--seed={seed_mark}", "-o", "{seed_mark}/{seed_mark}.wav"]
  var simulator = Simulator(Setup { program: "sim", arguments, timeout })
  simulator.start(7, plan.parse("A1 125 1").targets)
  loop {
    simulator.wait()
    if simulator.finished() is [run] { return run }
  }
}

const answer: ScriptStep = :stdout("A1 125 1.5\n")

test "a run gets its seed, and is timed" {
  run = run_once(Script { steps: [:stdout("A1 12"), :sleep(3s), :stdout("5 1.5")] })
  expect run.seed == 7 and run.outcome == :measured([1.5]) and 3000 <= run.took_ms < 3100
  expect Exec.calls == [["sim", "--seed=7", "-o", "7/7.wav"]]
}

test "values on standard error aren't measurements" {
  expect run_once(Script { steps: [:stderr("A1 125 1.5\n")] }).outcome is :failed(:missing(_, 1))
}

test "a run that exits with an error fails, even if it printed everything" {
  noise = "tracing\n".repeat(100)
  script = Script { code: 3, steps: [answer, :stderr(noise), :stderr("a ray escaped\n\n")] }
  expect run_once(script).outcome == :failed(:exited(3, "a ray escaped"))
}

test "a run that takes too long fails, even if it printed everything and ignores SIGTERM" {
  run = run_once(Script { steps: [answer, :sleep(1h)], ignores_signals: true })
  expect run.outcome is :failed(:timed_out) and run.took_ms < 63_000
  expect Exec.signals.has(:term) and Exec.signals.has(:kill)
}

test "a simulator that can't start isn't a failed run" {
  expect run_once(Script { runnable: false }) fails CannotRun { .. }
}

test "a time limit between the stopwatch's ticks is kept" {
  expect run_once(Script { steps: [:sleep(280ms), answer] }, 300ms).outcome is :measured(_)
  expect run_once(Script { steps: [:sleep(320ms), answer] }, 300ms).outcome is :failed(:timed_out)
}
