// The table for a spreadsheet, and where the rest of the report goes.
import exec { Script }
import unix { SignalKind }
import server/scenarios { CommandResult, read_file, run_command, start_command, wait, write_file }
import ../samples { csv_heading }
import ./machine {
  Fate, Jobs, prints, refusal, run, run_line, saved_study, script_fate, script_seed, show,
  with_simulator,
}

with scenarios

test "--csv prints just the table, for `run` and `report`, and can be dropped on resuming" {
  with_simulator(() => {
    write_file("plan", "min-runs 2\nA 125 5\nB 1k 20%\n")
    prints(1, "A 125 1.0\nB 1k 2.0")
    prints(2, "A 125 1.2\nB 1k 2.1")
    prints(3, "A 125 1.1\nB 1k 2.3")
    values = csv_heading + "B,1k,2.133,0.379,20%,3,ok\nA,125,1.100,0.248,5,2,ok\n"
    rest = """
      Runs: 3 counted, 0 failed.
      Most work: B 1k.
      Precise: every interval is within its tolerance at 95% confidence.

      """

    first = run("--csv")
    expect first.exit_code == 0 and first.stdout == values and first.stderr.ends_with(rest)
    expect run_command("report --csv --plan plan --journal runs")
      == CommandResult { stdout: values, stderr: rest }

    resumed = run()
    expect resumed.exit_code == 0 and resumed.stdout == """
      Seat  Band   Mean    +/-  Tolerance  Runs needed  Interval
      B     1k    2.133  0.379        20%            3  ok
      A     125   1.100  0.248          5            2  ok

      {rest}
      """

    write_file("plan", "min-runs 1\nA 125 5\nB 1k 20%\n")
    refused = refusal("line 1 of the plan: min-runs has to be a whole number, and at least 2")
    expect show("--csv") == refused and run("--csv") == refused
  })
}

test "--csv leaves a cell empty until it has a number, and puts no commas between thousands" {
  with_simulator(() => {
    write_file("plan", "min-runs 2\nA 125 0.005\nB 125 0.5\nC 125 2%\n")
    prints(1, "A 125 1.0\nB 125 2.0\nC 125 -1")
    prints(2, "A 125 1.2\nB 125 2.02\nC 125 1")
    first = run("--csv --max-runs 1")
    expect first.exit_code == 1 and first.stdout == csv_heading + """
      A,125,1,,0.005,,none yet
      B,125,2,,0.5,,none yet
      C,125,-1,,2%,,none yet

      """

    second = run("--csv --max-runs 2")
    expect second.exit_code == 1 and second.stdout == csv_heading + """
      C,125,0.0,12.7,2%,out of reach,too wide
      A,125,1.10,1.27,0.005,3076,too wide
      B,125,2.010,0.127,0.5,2,ok

      """
  })
}

test "--csv quotes just the names that have a comma or a quote" {
  with_simulator(() => {
    write_file("plan", "min-runs 2\n- C#4 5\nBox\"2\" 1,5k 5\nRow,Ä 125 5\n")
    prints(1, "- C#4 -3.0\nBox\"2\" 1,5k 1.5\nRow,Ä 125 1.0")
    prints(2, "- C#4 -3.4\nBox\"2\" 1,5k 1.6\nRow,Ä 125 1.2")
    result = run("--csv")
    expect result.exit_code == 0
      and result.stdout.lines()[1..] == [
        `-,C#4,-3.20,2.54,5,2,ok`,
        `"Box""2""","1,5k",1.550,0.635,5,2,ok`,
        `"Row,Ä",125,1.10,1.27,5,2,ok`,
      ]
  })
}

test "with --csv, the failed seeds and the warnings go to standard error" {
  with_simulator(() => {
    write_file("plan", "min-runs 2\nA 125 5\nB 125 1\n")
    prints(1, "A 125 1.0\nB 125 3")
    prints(2, "no licence")
    prints(3, "A 125 1.2\nB 125 3")
    early = run("--csv --max-runs 2").stderr
    expect early.contains("\nWarning: failed runs could bias") and not early.contains("--csv")

    rest = """
      Failed runs:
        seed 2: no value for A 125 and 1 more

      Warning: failed runs could bias the answer.
        1 of 3 runs failed (33.3%), and the intervals only describe the others.
        Possible bias is how far a mean would move if the failed runs had all given the most
        extreme value seen so far. Their real values could be further out still.
        To see each measurement's possible bias, use report without --csv.

      Warning: B 125 gave the same value in every run, so its interval may be too narrow.

      Runs: 2 counted, 1 failed.
      Most work: A 125.
      Precise: every interval is within its tolerance at 95% confidence, but failed runs may bias it.

      """
    values = csv_heading + "A,125,1.10,1.27,5,2,ok\nB,125,3,0,1,2,ok\n"
    result = run("--csv")
    expect result.exit_code == 0 and result.stdout == values and result.stderr.ends_with(rest)
    expect show("--csv") == CommandResult { stdout: values, stderr: rest }
  })
}

test "with --csv, the warning about bias doesn't point to a mark" {
  with_simulator(() => {
    write_file("plan", "min-runs 3\nA 125 0.02\n")
    for seed in 1..=4 { script_seed(seed, Script { code: 1 }) }
    for index, value in ["1.0", "1.2", "1.1"] { prints(index + 5, "A 125 {value}") }
    result = run("--csv --max-runs 7")
    expect result.exit_code == 1
    expect result.stdout == csv_heading + "A,125,1.100,0.248,0.02,99,too wide\n"
    expect result.stderr.contains("  It's beyond the tolerance for 1 measurement.\n")
    expect show().stdout.contains("  It's beyond the tolerance for 1 measurement, marked with !.\n")
  })
}

test "after a signal, --csv prints the values so far, and the warning" {
  with_simulator(() => {
    script_seed(2, Script { code: 9 })
    signal = each(SignalKind.int, :term, :hup)
    process = start_command(run_line("--csv"))
    wait(15s)
    process.signal(signal)
    expect process.wait_for_exit(5s) == Int(signal.exit_code())
    expect process.stdout() == csv_heading + "A1,125,1,,0.5,,none yet\nA1,250,2.01,,0.5,,none yet\n"
    expect process.stderr().contains("\nWarning: failed runs could bias the answer.\n")
  })
}

test "with --csv, a study that ends in trouble prints not even a heading" {
  with_simulator(() => {
    expect show("--csv") == refusal("runs: no such file or folder")
    script_seed(3, Script { runnable: false })
    result = run("--csv")
    expect result.exit_code == 2 and result.stdout.is_empty() and saved_study().counted == [1, 2]
  })
}

test "adding or dropping --csv changes no run, nothing that's saved and no exit code" (
  sittings: [(Bool, Bool, Jobs, [Fate; 6]); 2],
) {
  with_simulator(() => {
    write_file("plan", "min-runs 2\nA1 125 0.5")
    for (has_csv, retries, max_runs, fates) in sittings {
      for index, fate in fates { script_fate(index + 1, fate) }

      options = "--max-runs {max_runs} --timeout 3s {if retries { "--retry all" } else { "" }}"
      start = Exec.calls.size
      plain = run_command("run --plan plan --journal plain {options} sim --seed \{seed}")
      middle = Exec.calls.size
      result = run(if has_csv { "--csv {options}" } else { options })
      expect Exec.calls[middle..] == Exec.calls[start..middle]
      expect read_file("runs") == read_file("plain")
      expect result.exit_code == plain.exit_code and show("--csv").exit_code == plain.exit_code
    }
  })
}
