// Input files that change: between commands, during a study, and before a report.
import server/scenarios { CommandResult, read_file, remove_file, start_command, wait, write_file }
import ../samples { csv_heading }
import ../study
import ./machine {
  Step, add_hall_to_plan, ends_after, plan_with, prints, refusal, run, run_line, saved_study,
  seeds_started, show, slow_seed, step_time, with_simulator, with_timed_simulator,
}

with scenarios

// Two of these are the same size, and differ only in their last byte.
type Contents = missing | empty | first | second

const input_names: List<Text> = ["hall", "../seats"]

fn set_contents(name: Str, contents: Contents) {
  write_file(name, if contents is :empty { "" } else { "absorption 0.{Int(contents)}" })
  if contents is :missing { remove_file(name) }
}

fn changed(name: Str) -> CommandResult {
  refusal(
    "{name} has changed since this study began. Put it back to resume, or name another journal"
  )
}

fn changed_warning(name: Str) -> Text {
  "Warning: {name} has changed since this study began, so this table is for its old contents.\n"
}

fn unreadable_warning(name: Str) -> Text {
  "Warning: can't read {name}, so it may have changed since this study began.\n"
}

test "a study doesn't resume on another hall, and does once the old one is back" {
  with_simulator(() => {
    for seed, value in ["1.0", "1.2", "1.1"] { prints(seed + 1, "A 125 {value}") }

    write_file("plan", "min-runs 2\ninput-file main hall.txt  # the model\nA 125 5\n")
    write_file("main hall.txt", "absorption 0.30\n")
    first = run()
    expect first.exit_code == 0 and first.stdout.contains("A     125   1.10  1.27  ")

    write_file("plan", "min-runs 3\ninput-file main hall.txt  # the model\nA 125 5\n")
    write_file("main hall.txt", "absorption 0.15\n")
    expect run() == changed("main hall.txt")

    write_file("main hall.txt", "absorption 0.30\n")
    resumed = run()
    expect resumed.exit_code == 0 and resumed.stdout.contains("A     125   1.100  0.248  ")
    expect resumed.stdout.contains("Runs: 3 counted, 0 failed.") and seeds_started() == "1 2 3"
  })
}

test "whatever the input files go through, a study runs just when they hold what it began with" (
  history: [[Contents; 2]; 4],
) {
  with_simulator(() => {
    var began_with: [Contents; 2]? = none
    for index, now in history {
      // The files are written afresh, and the plan names them in another order each time.
      for at, name in input_names { set_contents(name, now[at]) }
      write_file(
        "plan",
        plan_with(if index % 2 == 0 { input_names } else { input_names.reversed() }),
      )
      if not now.has(:missing) { began_with = began_with else now }

      (saved, started) = (read_file("runs"), Exec.calls.size)
      result = run("--max-runs {started + 1}")
      if began_with == now {
        expect result.stdout.contains("Runs: {started + 1} counted, 0 failed.")
        continue
      }

      expect result.exit_code == 2 and result.stdout.is_empty()
      expect read_file("runs") == saved and Exec.calls.size == started
      expect [0, 1].any(at => {
        is_wrong = now[at] is :missing or (began_with is some(first) and now[at] != first[at])
        is_wrong and result.stderr.contains(input_names[at])
      })
    }
  })
}

test "a study and its report are refused if the plan names another set of input files" {
  with_simulator(() => {
    for name in ["a", "b c", "d"] { write_file(name, "the same") }
    write_file("plan", plan_with(["b c", "a"]))
    _ = run("--max-runs 1")
    saved = read_file("runs")

    write_file("plan", plan_with(each([], ["a"], ["a", "d"], ["a", "b c", "d"], ["./a", "b c"])))
    refused = refusal(
      "runs: this study's input files are a 'b c'. To begin a new study, name another journal"
    )
    expect run() == refused and show() == refused and read_file("runs") == saved
  })
}

test "an input file that can't be read is named, and only stops `run`" {
  with_simulator(() => {
    add_hall_to_plan()
    report = run().stdout
    remove_file("hall")
    expect run() == refusal("can't read the input file hall: no such file or folder")
    warned = CommandResult { stdout: report, stderr: unreadable_warning("hall") }
    expect show() == warned

    write_file("hall/walls", "1 s")
    expect run() == refusal("can't read the input file hall: it's a folder") and show() == warned
  })
}

test "a journal with a torn end isn't mended while an input file differs" {
  with_simulator(() => {
    add_hall_to_plan()
    _ = run("--max-runs 2")
    torn = (read_file("runs") else "").trim_suffix("}\n")
    write_file("runs", torn)
    write_file("hall", "2 s")
    expect run() == changed("hall") and read_file("runs") == torn
  })
}

test "a hall that's edited during a study stops it, and the run that ends then is done again" {
  with_simulator(() => {
    for seed, value in ["1.0", "1.2", "1.1"] { prints(seed + 1, "A 125 {value}", after: 10s) }

    write_file("plan", "min-runs 3\ninput-file hall.txt  # the model\nA 125 5\n")
    write_file("hall.txt", "absorption 0.30\n")
    process = start_command(run_line(""))
    wait(25s)
    write_file("hall.txt", "absorption 0.15\n")
    expect process.wait_for_exit(10s) == 2 and process.stdout().is_empty()
    expect process.stderr().ends_with(changed("hall.txt").stderr)

    write_file("plan", "min-runs 2\ninput-file hall.txt  # the model\nA 125 5\n")
    so_far = show()
    expect so_far.exit_code == 0 and so_far.stdout.contains("A     125   1.10  1.27  ")
    expect so_far.stdout.contains("Runs: 2 counted, 0 failed.")

    write_file("plan", "min-runs 3\ninput-file hall.txt  # the model\nA 125 5\n")
    write_file("hall.txt", "absorption 0.30\n")
    expect run().stdout.contains("Runs: 3 counted, 0 failed.") and seeds_started() == "1 2 3 3"
  })
}

test "once a run ends while an input file is wrong, only the runs from before that are saved" (
  runs: [(Step, Bool); 3],
  wrong: Contents,
  which: Bool,
  edited_at: Step,
  lasts: Step,
) {
  with_timed_simulator(() => {
    write_file("plan", plan_with(input_names))
    for name in input_names { set_contents(name, :first) }
    for index, (step, crashes) in runs {
      ends_after(index + 1, 1020ms + step_time * Int(step), code: if crashes { 1 } else { 0 })
    }

    name = input_names[Int(which)]
    process = start_command(run_line("--jobs 3 --max-runs 3"))
    wait(1s + step_time * Int(edited_at))
    set_contents(name, wrong)
    wait(step_time * Int(lasts))
    set_contents(name, :first)
    code = process.wait_for_exit(5s)

    spoils_a_run = wrong is not :first and runs.any(run => edited_at <= run.0 < edited_at + lasts)
    study = saved_study()
    for index, (step, _) in runs {
      expect study.is_fresh(index + 1) == (spoils_a_run and step >= edited_at)
    }

    if spoils_a_run { expect code == 2 and process.stderr().contains(name) }
    if wrong is :first { expect code == 1 }
    expect run("--max-runs 3").exit_code == 1
    expect saved_study().finished_count() == 3
  })
}

test "an edit is reported when the time budget ends, even if no run has ended since" {
  with_simulator(() => {
    add_hall_to_plan()
    process = start_command(run_line("--max-time 15s"))
    wait(12s)
    write_file("hall", "2 s")
    expect process.wait_for_exit(5s) == 2 and process.stderr().ends_with(changed("hall").stderr)
    expect show().stdout.contains("Runs: 1 counted, 0 failed.")
  })
}

test "an edit stops the runs in progress, and doesn't fail them or one that runs out of time" {
  with_simulator(() => {
    for seed in 2..=3 { slow_seed(seed, 1h) }
    add_hall_to_plan()
    process = start_command(run_line("--jobs 2 --timeout 1m"))
    wait(30s)
    write_file("hall", "2 s")
    expect process.wait_for_exit(35s) == 2 and Exec.signals.count(sent => sent is :term) == 2
    expect show().stdout.contains("Runs: 1 counted, 0 failed.")
  })
}

test "a signal ends a study with input files as it does any other" {
  with_simulator(() => {
    add_hall_to_plan()
    process = start_command(run_line(""))
    wait(15s)
    process.signal(:term)
    expect process.wait_for_exit(5s) == 143 and process.stdout().contains("1 counted, 0 failed")
  })
}

test "a report on an old hall says that the hall has changed, or can't be read" {
  with_simulator(() => {
    write_file("plan", "input-file hall.txt\nmin-runs 2\nA 125 5\n")
    write_file("hall.txt", "absorption 0.30\n")
    prints(1, "A 125 1.0")
    prints(2, "A 125 1.2")
    ordinary = run().stdout
    rest = show("--csv").stderr

    write_file("hall.txt", "absorption 0.15\n")
    expect show("--csv") == CommandResult {
      stdout: csv_heading + "A,125,1.10,1.27,5,2,ok\n",
      stderr: rest + changed_warning("hall.txt"),
    }

    remove_file("hall.txt")
    expect show() == CommandResult { stdout: ordinary, stderr: unreadable_warning("hall.txt") }
  })
}

// These are in character order, which the plan's lines aren't.
const ordered_names: List<Text> = ["../seats", "Z hall", "a"]

test "whatever becomes of the input files, a report only adds a warning for each that's not as it was" (
  history: [[Contents; 3]; 2],
  is_precise: Bool,
  has_csv: Bool,
) {
  with_simulator(() => {
    write_file("plan", plan_with(ordered_names.reversed()))
    for name in ordered_names { set_contents(name, :first) }
    _ = run(if is_precise { "" } else { "--max-runs 1" })
    options = if has_csv { "--csv" } else { "" }
    (untouched, saved) = (show(options), read_file("runs"))
    expect not untouched.stderr.contains("since this study began")

    for now in history {
      var stderr = copy untouched.stderr
      for at, name in ordered_names {
        set_contents(name, now[at])
        match now[at] {
          :first => {}
          :empty | :second => stderr.add(changed_warning(name))
          :missing => stderr.add(unreadable_warning(name))
        }
      }

      expect show(options) == CommandResult { ..untouched, stderr } and read_file("runs") == saved
    }
  })
}
