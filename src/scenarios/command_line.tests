// Mistakes in the command, and which arguments are the simulator's.
import exec { Script }
import server/scenarios { CommandResult, read_file, run_command, write_file }
import ./machine {
  begin_with_failures, never_saved, refusal, run, run_line, seeds_started, show, with_simulator,
}

with scenarios

test "a mistake is refused before a study begins" {
  with_simulator(() => {
    expect run_command("run --plan plan --journal runs sim --seed 1")
      == refusal("put \{seed} in the simulator's arguments, where the seed goes")
    expect run_command("run --plan plan --journal runs sin \{seed}")
      == refusal("can't run sin: no such file or folder")
    expect run(each("--jobs 0", "--max-runs 0", "--timeout 0s")).exit_code == 2
    expect show() == refusal("runs: no such file or folder")

    write_file("plan", "A1 125 1\nA1 250 none")
    expect run() == refusal("line 2 of the plan: a tolerance has to be above 0, as in 0.05 or 2%")
    expect read_file("runs") is none and Exec.calls.is_empty()
  })
}

test "a mistake in --retry is refused before a study begins" {
  with_simulator(() => {
    result = run("--retry sometimes")
    expect result.exit_code == 2 and result.stdout.is_empty() and result.stderr.contains("--retry")
    expect run("--retry 6,5") == never_saved("seeds 5, 6")
    expect read_file("runs") is none and Exec.calls.is_empty()
  })
}

test "an option that takes a value is refused if it's given twice, even with the same value" {
  with_simulator(() => {
    begin_with_failures()
    saved = read_file("runs")
    (name, options) = each(
      ("--retry", "--retry 2 --retry 3"),
      ("--retry", "--retry=all --csv --retry all"),
      ("--timeout", "--timeout 10m --timeout 1m"),
      ("--max-runs", "--max-runs 9 --max-runs=7"),
      ("--max-time", "--max-time 1h --max-time 2h"),
      ("--jobs", "--jobs 1 --jobs 1"),
      ("--plan", "--plan plan"),
      ("--journal", "--journal other"),
    )

    var results: List<CommandResult> = [run(options)]
    if name is "--plan" | "--journal" { results.push(show(options)) }
    for result in results {
      expect result.exit_code == 2 and result.stdout.is_empty()
      expect result.stderr.contains("{name} was given twice")
    }

    expect seeds_started() == "1 2 3 4 5" and read_file("runs") == saved
    expect read_file("other") is none
  })
}

test "the simulator's own arguments may repeat, even if they're spelled like our options" {
  with_simulator(() => {
    repeated = "--jobs 1 --jobs 2 --plan a --plan a"
    _ = run_command("{run_line("--jobs 1 --max-runs 1")} {repeated}")
    expect Exec.calls.map(words => words.join(" ")) == ["sim --seed 1 {repeated}"]
  })
}

test "--csv after the simulator is the simulator's" {
  with_simulator(() => {
    write_file("plan", "min-runs 2\nA 125 5\n")
    for index, value in ["1.0", "1.2"] {
      Exec.register("sim", Script { steps: [:stdout("A 125 {value}\n")] }, ["{index + 1}", "--csv"])
    }

    result = run_command("{run_line("")} --csv")
    expect Exec.calls.all(words => words.last() == "--csv")
    expect result.exit_code == 0 and result.stdout == """
      Seat  Band  Mean   +/-  Tolerance  Runs needed  Interval
      A     125   1.10  1.27          5            2  ok

      Runs: 2 counted, 0 failed.
      Most work: A 125.
      Precise: every interval is within its tolerance at 95% confidence.

      """
  })
}
