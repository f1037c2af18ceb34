// The command line, and the messages and exit codes that go with it.
import cli
import io
import settings
import shlex
import sockets
import system
import tasks
import unix { SignalKind }
import ./inputs { BadInput, Inputs }
import ./journal { Unusable }
import ./plan { InvalidPlan, Plan }
import ./report
import ./retry { NeverSaved, Which }
import ./runner { Budget, Positive }
import ./simulator { CannotRun, Setup }
import ./study { Study }
import ./wording

// Reruns a simulator with fresh seeds until every measurement in a plan is precise enough.
type Action =
  | run(RunOptions)        // begin a study, or resume it
  | report(ReportOptions)  // print a study as it stands, and run nothing

data RunOptions {
  plan: cli.File,             // the measurements and their tolerances
  journal: cli.File,          // where the runs are saved
  timeout: TimeLimit = 10m,   // the time limit for each run
  max_runs: Positive = 1000,  // the budget of runs for the whole study
  max_time: TimeLimit?,       // the budget of time, from now
  jobs: Positive = 1,         // how many runs to do at once
  retry: Which?,              // failed seeds to try again: all, timed-out or a list such as 5,6,31
  csv: Bool,                  // print the table as comma-separated values, and the rest to stderr
  program: cli.Setting,       // the simulator
  arguments: cli.Rest,        // its arguments, with {seed} where the seed goes
}

data ReportOptions {
  plan: cli.File,     // the measurements and their tolerances
  journal: cli.File,  // where the runs are saved
  csv: Bool,          // print the table as comma-separated values, and the rest to stderr
}

type TimeLimit = Duration where it > 0s, "has to be more than 0s"

Action is cli.Cli

RunOptions is cli.Cli {
  retry as "--retry WHICH", program as "SIMULATOR", arguments as "ARGUMENT"
}

ReportOptions is cli.Cli

table Exit    | code: u8 {
  precise     | 0
  not_precise | 1
  trouble     | 2
}

const stop_signals: List<SignalKind> = [:int, :term, :hup]

// After a signal, there has to be time to stop the runs that are in progress.
const time_to_stop = simulator.grace * 5

// How long a signal waits for a report that's being printed, which nobody may be reading.
const time_to_print = 1s

data Trouble { message: Text }

// Apart from --help, a report is all that goes to standard output.
claim never uses Stdout except [print_report, cli.read, cli.report]

// This is pub for the tests in scenarios/.
pub fn main() -> u8 {
  claim print_report.calls.size <= 1
  claim every print_report(_, _, _) returned code { result == code }

  // Only --help can exit with 0 and no report.
  claim if result == 0 { print_report returned _ or cli.report called }

  action = cli.read<Action>("precise", reject_repeats: true) catch e { return cli.report(e) }
  match action {
    :run(options) => run_study(options)
    :report(options) => report_study(options)
  } catch trouble {
    io.report(Exit.trouble.code, "precise: {system.unquoted_line(trouble.message)}")
  }
}

fn run_study(options: RunOptions) -> u8 fails Trouble {
  claim if succeeds { last print_report returned code and result == code }

  setup = Setup {
    program: options.program.setting(),
    arguments: options.arguments.texts(),
    timeout: options.timeout,
  }

  // Without a seed every run might be the same, which would look perfectly precise.
  if not setup.arguments.any(argument => argument.contains(simulator.seed_mark)) {
    fail Trouble {
      message: "put {simulator.seed_mark} in the simulator's arguments, where the seed goes",
    }
  }

  (plan, input_paths) = load_plan()
  budget = Budget {
    jobs: options.jobs,
    max_runs: options.max_runs,
    max_time: options.max_time else forever,
  }

  {
    // This comes first, so that a mistyped name doesn't begin a study that's tied to it.
    setup.check_exists()
    inputs = Inputs.read(input_paths)

    // Nor is a study begun just to refuse a list of seeds.
    if options.retry is some(which) and io.stat(options.journal.path()) is none {
      _ = which.choose(Study(plan))
    }

    var journal = journal.open(options.journal.path(), plan, setup.words(), inputs.digests)
    retries = if options.retry is some(which) { which.choose(journal.study) } else { [] }
    (_, received) = sockets.until_signal(stop_signals, time_to_stop, () => {
      runner.run(edit journal, setup, inputs, budget, retries)
    })

    // A signal that comes now mustn't leave a table without what follows it.
    notes = retry_notes(retries, journal.added_seeds)
    (exit_code, late) = sockets.until_signal(stop_signals, time_to_print, () => {
      tasks.uncanceled(forever, () => print_report(journal.study, options.csv, notes))
    })

    if (received else late) is some(signal) { Signals.exit_with_signal(signal) }
    exit_code
  } catch e {
    fail match e {
      CannotRun(cannot) => Trouble {
        message: "can't run {options.program.text()}: {cannot.reason}",
      }
      BadInput(bad) => input_trouble(bad)
      NeverSaved(never_saved) => Trouble {
        message: "can't retry {wording.seeds(never_saved.seeds)}, for which this study has no saved run",
      }
      Unusable(why) => journal_trouble(options.journal.text(), why)
      io.Error(error) => file_trouble(error)
    }
  }
}

// The report lists a seed that wasn't tried with its old reason, as if it had failed again.
fn retry_notes(chosen: [Int], tried: Set<Int>) -> List<Text> {
  untried = chosen.filter(seed => not tried.has(seed))
  if untried.is_empty() { [] } else { ["Not retried: {wording.seeds(untried)}."] }
}

fn report_study(options: ReportOptions) -> u8 fails Trouble {
  claim if succeeds { last print_report returned code and result == code }

  // No report is printed without a warning for each input file that's not as it was.
  claim before print_report(_, _, notes) {
    last inputs.differences returned found and notes.size == found.size
  }

  (plan, input_paths) = load_plan()
  {
    saved = journal.read(options.journal.path(), plan)
    warnings = inputs.differences(input_paths, saved.digests).map(input_warning)
    print_report(saved.study, options.csv, warnings)
  } catch e {
    fail match e {
      Unusable(why) => journal_trouble(options.journal.text(), why)
      io.Error(error) => file_trouble(error)
    }
  }
}

// `notes` are lines for standard error, which come last.
fn print_report(study: Study, as_csv: Bool, notes: [Text]) -> u8 {
  claim if succeeds { (result == 0) == study.is_precise() }
  claim if succeeds {
    io.printed() == if as_csv { report.as_csv(study) } else { report.full(study) }
  }

  claim if succeeds and as_csv { io.print_error(report.beside_csv(study)) called }

  // The notes are printed even if the table can't be.
  claim print_notes(notes) called

  io.write_stdout(if as_csv { report.as_csv(study) } else { report.full(study) }) catch e {
    // Part of the table may have been seen, as with `| head`.
    print_notes(notes)
    fail e
  }

  if as_csv { io.print_error(report.beside_csv(study)) }
  print_notes(notes)
  if study.is_precise() { Exit.precise.code } else { Exit.not_precise.code }
}

fn print_notes(notes: [Text]) {
  for note in notes { io.print_error("{system.unquoted_line(note)}") }
}

// Reads the plan as a config, which lets the program read the input files that it names.
fn load_plan() -> (Plan, Map<Text, Path>) fails Trouble {
  settings.load(() => {
    // This closure can't capture the options.
    unreadable = Trouble { message: "can't read the command line again" }
    action = cli.given<Action>() catch _ { fail unreadable }
    path = match action {
      :run(options) => options.plan.path()
      :report(options) => options.plan.path()
    }

    bytes = settings.read_file(path) catch e { fail file_trouble(e) }
    plan = parse_plan(bytes.utf8() else fail file_trouble(io.error(path, :not_utf8)))
    paths = Map.of(plan.input_files, name => {
      (name, Path.read(name) else fail input_trouble(:unreadable(name, :invalid)))
    })

    (plan, paths)
  })
}

fn parse_plan(text: Str) -> Plan fails Trouble {
  plan.parse(text) catch e {
    fail Trouble {
      message: match e {
        :line(number, problem) => "line {number} of the plan: {problem.message}"
        :no_targets => "the plan has no measurements"
      },
    }
  }
}

fn file_trouble(error: io.Error) -> Trouble { Trouble { message: "{error.unquoted()}" } }

fn input_trouble(bad: BadInput) -> Trouble {
  Trouble {
    message: match bad {
      :changed(name) =>
        "{name} has changed since this study began. Put it back to resume, or name another journal"
      :unreadable(name, reason) => "can't read the input file {name}: {reason}"
    },
  }
}

fn input_warning(bad: BadInput) -> Text {
  match bad {
    :changed(name) =>
      "Warning: {name} has changed since this study began, so this table is for its old contents."
    :unreadable(name, _) =>
      "Warning: can't read {name}, so it may have changed since this study began."
  }
}

fn journal_trouble(name: Str, why: Unusable) -> Trouble {
  start_over = "To begin a new study, name another journal"
  problem = match why {
    :not_a_journal => "this isn't a study's journal, so it was left alone"
    :in_use => "another process is running this study"
    :other_command(words) => "this study's command is {shlex.join(words)}. {start_over}"
    :other_first_seed(seed) => "this study's first seed is {seed}. {start_over}"
    :other_measurements => "this study has other measurements than the plan. {start_over}"
    :other_input_files([]) => "this study began with no input files. {start_over}"
    :other_input_files(names) => "this study's input files are {shlex.join(names)}. {start_over}"
    :damaged(line) => "line {line} is damaged. Delete it, and its seed will be run again"
    :unexpected_run(line, seed) =>
      "line {line} repeats seed {seed} or is from another study. Delete that line"
    :another_study(line) => "line {line} holds the start of another study. Move that study, from there to the end, to a journal of its own"
  }

  Trouble { message: "{name}: {problem}" }
}
