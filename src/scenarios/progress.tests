// What's shown on standard error while a study goes.
import exec { Script }
import server/scenarios
import ./machine { run, script_seed, slow_seed, with_simulator }

with scenarios

test "failures and the forecast are shown as the study goes" {
  with_simulator(() => {
    _ = run("--max-runs 3")
    script_seed(4, Script { code: 1, steps: [:sleep(10s), :stderr("out of \u{1b}[2Jrays")] })
    slow_seed(5, 20s)
    expect run("--max-runs 5 --jobs 2").stderr.lines() == [
      "3 counted, 0 failed; 1 of 2 within tolerance; about 5 runs to go, or 26 s with 2 jobs",
      "seed 4 failed: exit code 1 (out of \u{fffd}[2Jrays)",
      "3 counted, 1 failed; 1 of 2 within tolerance; about 7 runs to go, or 36 s with 2 jobs",
      "4 counted, 1 failed; 1 of 2 within tolerance; about 4 runs to go, or 25 s with 2 jobs",
    ]
  })
}

test "quick runs don't flood the screen" {
  with_simulator(() => {
    for seed in 1..=7 { slow_seed(seed, 10ms) }
    expect run().stderr.lines().size == 1
  })
}
