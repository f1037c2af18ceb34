// Resuming a study with other settings, after a crash, or from several processes at once.
import exec { Script }
import tasks
import server/scenarios { run_command, start_command, wait, write_file }
import ./machine {
  add_hall_to_plan, plan_text, prints, refusal, run, run_line, saved_study, script_seed,
  seeds_started, show, slow_seed, with_simulator, write_journal,
}

with scenarios

test "a tighter tolerance carries on from the runs so far" {
  with_simulator(() => {
    _ = run()
    write_file("plan", "A1 250 0.5\nA1 125 0.4")
    expect run().stdout.contains("Runs: 10 counted") and Exec.calls.size == 10
  })
}

test "a study can't be resumed with another command, even one that means the same" {
  with_simulator(() => {
    _ = run("--max-runs 1")
    command = each("sim --seed \{seed} --rays 9", "sim --seed 0\{seed}")
    expect run_command("run --plan plan --journal runs {command}") == refusal(
      "runs: this study's command is sim --seed '\{seed}'. To begin a new study, name another journal"
    )
  })
}

test "a journal from before there were input files resumes, if the plan names none" {
  with_simulator(() => {
    write_journal([
      `10c9ccb5 {"command":["sim","--seed","{seed}"],"first_seed":1,"measurements":["A1 125","A1 250"]}`,
      `223221fe {"seed":1,"took_ms":1,"outcome":{"measured":[1,2.01]}}`,
      `a7a636e6 {"seed":2,"took_ms":1,"outcome":{"measured":[0,2.02]}}`,
    ])
    add_hall_to_plan()
    expect run() == refusal(
      "runs: this study began with no input files. To begin a new study, name another journal"
    )

    write_file("plan", plan_text)
    expect run().stdout.contains("Runs: 7 counted") and seeds_started() == "3 4 5 6 7"
  })
}

test "a kill loses no finished run, even one that was waiting for an earlier seed" {
  with_simulator(() => {
    slow_seed(1, 1m)
    process = start_command(run_line("--jobs 2"))
    wait(25s)
    process.signal(:kill)
    expect show().stdout.contains("Runs: 0 counted, 0 failed, 2 waiting for seed 1.")
    expect run().exit_code == 0 and seeds_started() == "1 2 3 4 1 4 5 6 7"
  })
}

test "no crash of the program's own, power cut or full disk makes a run fail" {
  with_simulator(() => {
    _ = simulate(only: [:crash, :power_loss, :disk_full], () => run("--jobs 2 --max-runs 3"))
    expect run("--max-runs 3").stdout.contains("Runs: 3 counted, 0 failed.")
  })
}

test "whatever crashes or fills the disk, a resumed study matches an undisturbed one" {
  with_simulator(() => {
    prints(2, "A1 125 1000")
    _ = simulate(() => run("--jobs 2 --max-runs 3"))
    expect run("--max-runs 3").exit_code == 1
    resumed = saved_study()

    // Some faults strike just a simulator, whose run really has failed, so the undisturbed study
    // gets a failure at the same seed.
    for seed, failure in resumed.failures {
      if failure is :killed(9) | :exited(1, _) | :timed_out {
        script_seed(seed, Script { code: 9 })
      }
    }

    _ = run_command("run --plan plan --journal other --max-runs 3 sim --seed \{seed}")
    undisturbed = saved_study("other")
    expect resumed.counted == undisturbed.counted and resumed.estimates == undisturbed.estimates
    expect resumed.failures.keys().sorted() == undisturbed.failures.keys()
  })
}

test "of several copies that begin or resume a study at once, one runs it" {
  with_simulator(() => {
    if each(false, true) { _ = run("--max-runs 2") }
    results = simulate(only: [], () => tasks.map_index(3, _ => run()))
    expect results.any(result => result.exit_code == 0)
    expect results.all(result => {
      result.exit_code == 0 or result == refusal("runs: another process is running this study")
    })

    expect seeds_started() == "1 2 3 4 5 6 7"
  })
}
