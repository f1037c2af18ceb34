// Retries that are interrupted, and the line that names the seeds which were left untried.
import exec { Script }
import server/scenarios { read_file, start_command, wait, write_file }
import ../samples { csv_heading }
import ./machine {
  Jobs, Step, begin_with_failures, ends_after, prints, run, run_line, saved_study, script_seed,
  seeds_started, show, slow_seed, step_time, with_simulator, with_timed_simulator,
}

with scenarios

type Interruption = time_budget | signal | kill | edited_hall | cannot_start

test "a retry that's cut short leaves its old reason, and the same command resumes" {
  with_simulator(() => {
    write_file("hall", "1 s")
    begin_with_failures(["hall"])
    how = each(Interruption.all)
    if how is :cannot_start { script_seed(3, Script { runnable: false }) }
    max_time = if how is :time_budget { "15s" } else { "1h" }
    process = start_command(run_line("--retry 2,3,4 --max-time {max_time}"))
    wait(15s)
    match how {
      :time_budget | :cannot_start => {}
      :signal => process.signal(:term)
      :kill => process.signal(:kill)
      :edited_hall => write_file("hall", "2 s")
    }

    expect process.wait_for_exit(10s) == match how {
      :time_budget => 0
      :signal => 143
      :kill => 137
      :edited_hall | :cannot_start => 2
    }

    expect show().stdout.contains("Failed runs:\n  seeds 3, 4: exit code 9\n\n")

    write_file("hall", "1 s")
    slow_seed(3, 10s)
    expect run("--retry 2,3,4").stdout.contains("5 counted, 0 failed.\nRecovered: seeds 2, 3, 4.\n")
    expect seeds_started() == "1 2 3 4 5 2 3 3 4"
  })
}

test "whatever crashes or fills the disk during retries, each seed ends up counted once" {
  with_simulator(() => {
    begin_with_failures()
    _ = simulate(() => run("--retry all --jobs 2"))
    (so_far, started) = (saved_study(), Exec.calls.size)
    expect (so_far.counted + so_far.failures.keys()).sorted() == [1, 2, 3, 4, 5]

    expect run("--retry all").stdout.contains("5 counted, 0 failed.\nRecovered: seeds 2, 3, 4.\n")
    expect Exec.calls.size == started + so_far.failures.size
    expect saved_study().estimates[0].mean.is_near(2.03, 1e-9)
  })
}

test "the chosen seeds that the time budget leaves untried are named after the report" {
  with_simulator(() => {
    write_file("plan", "min-runs 3\nA 125 0.02\n")
    for seed in 1..=4 { script_seed(seed, Script { code: 1 }) }
    for index, value in ["1.0", "1.2", "1.1"] { prints(index + 5, "A 125 {value}") }
    _ = run("--max-runs 7")

    // Seed 1 fails again, just as it did before.
    for seed in 2..=4 {
      prints(seed, "A 125 1.1", after: if seed == 3 { 8s } else { 0s })
    }

    result = run("--csv --retry all --max-time 3s")
    expect result.exit_code == 1
    expect result.stdout == csv_heading + "A,125,1.100,0.130,0.02,67,too wide\n"
    expect result.stderr.ends_with("{show("--csv").stderr}Not retried: seeds 3, 4.\n")
    expect run("--retry 3 --max-time 3s").stderr.ends_with("\nNot retried: seed 3.\n")
  })
}

// Retries end in steps that are shorter than the 0.1 s that a run waits to be saved, and so does
// the command. A retry that crashes does so for the same reason as before.
test "however a command's retries are cut short, it names just the chosen seeds that it saved no try of" (
  retries: [(Step, Bool, Bool); 4],
  jobs: Jobs,
  ends_at: Step,
  signal: Bool?,
  has_csv: Bool,
) {
  with_timed_simulator(() => {
    for seed in 1..=4 { ends_after(seed, 0s, code: 1) }
    ends_after(5, 0s)
    _ = run("--max-runs 5")
    earlier = read_file("runs") else ""

    var chosen = List<Int>()
    for index, (step, crashes, is_chosen) in retries {
      ends_after(index + 1, 20ms + step_time * Int(step), code: if crashes { 1 } else { 0 })
      if is_chosen { chosen.push(index + 1) }
    }

    // Seed 5 has succeeded, so listing it doesn't choose it.
    listed = (chosen + [5]).reversed().map(seed => "{seed}").join(",")
    form = if has_csv { "--csv" } else { "" }
    time = step_time * (Int(ends_at) + 1)
    limit = if signal is none { "--max-time {time}" } else { "" }
    process = start_command(run_line("--retry {listed} --jobs {jobs} --max-runs 5 {limit} {form}"))
    if signal is some(is_term) and process.wait_for_exit(time) is none {
      process.signal(if is_term { :term } else { :int })
    }

    expect process.wait_for_exit(5s) is not none
    added = (read_file("runs") else "").trim_prefix(earlier)
    untried = chosen.filter(seed => not added.contains("\{\"seed\":{seed},")).map(seed => "{seed}")
    line: Text = match untried {
      [] => ""
      [seed] => "Not retried: seed {seed}.\n"
      _ => "Not retried: seeds {untried.join(", ")}.\n"
    }

    shown = show(form)
    expect process.stdout() == shown.stdout and process.stderr().ends_with(shown.stderr + line)
    expect process.stderr().count("Not retried") == line.count("Not retried")
  })
}
