// The steps of the two commands, and how each one ends.
import cli
import io
import sockets
import system
import tasks
import unix { SignalKind }
import ./command_line { Action, ReportOptions, RunOptions }
import ./format { Format }
import ./inputs { BadInput, Inputs }
import ./journal { Journal, Unusable }
import ./plan { Plan }
import ./plan_file
import ./report
import ./retry { NeverSaved }
import ./runner
import ./simulator { CannotRun }
import ./study { Study }
import ./trouble { Trouble }

table Exit    | code: u8 {
  precise     | 0
  not_precise | 1
  trouble     | 2
}

const stop_signals: List<SignalKind> = [:int, :term, :hup]

// After a signal, there has to be time to stop the runs that are in progress.
const time_to_stop = simulator.grace * 5

// How long a signal waits for a report that's being printed, which nobody may be reading.
const time_to_print = 1s

// Apart from --help, a report is all that goes to standard output.
claim never uses Stdout except [print_report, cli.read, cli.report]

// This is pub for the tests in scenarios/.
pub fn main() -> u8 {
  claim print_report.calls.size <= 1
  claim every print_report(_, _, _) returned code { result == code }

  // Only --help can exit with 0 and no report.
  claim if result == 0 { print_report returned _ or cli.report called }

  action = cli.read<Action>("precise", reject_repeats: true) catch e { return cli.report(e) }
  match action {
    :run(options) => run_study(options)
    :report(options) => report_study(options)
  } catch e {
    io.report(Exit.trouble.code, "precise: {system.unquoted_line(e.message)}")
  }
}

fn run_study(options: RunOptions) -> u8 fails Trouble {
  claim if succeeds { last print_report returned code and result == code }

  setup = options.setup()

  // Without a seed every run might be the same, which would look perfectly precise.
  if not setup.has_seed() { fail trouble.no_seed() }

  (plan, input_paths) = plan_file.load()
  {
    // This comes first, so that a mistyped name doesn't begin a study that's tied to it.
    setup.check_exists()
    inputs = Inputs.read(input_paths)
    var journal = open_study(options, plan, inputs)
    retries = if options.retry is some(which) { which.choose(journal.study) } else { [] }
    (untried, signal) = sockets.until_signal(stop_signals, time_to_stop, () => {
      runner.run(edit journal, setup, inputs, options.budget(), retries)
    })

    end_with_report(journal.study, options.format(), report.retry_notes(untried), signal)
  } catch e {
    fail match e {
      CannotRun(cannot) => trouble.with_simulator(options.program.text(), cannot)
      BadInput(bad) => trouble.with_input(bad)
      NeverSaved(never_saved) => trouble.with_retry(never_saved)
      Unusable(why) => trouble.with_journal(options.journal.text(), why)
      io.Error(error) => trouble.with_file(error)
    }
  }
}

fn open_study(options: RunOptions, plan: Plan, inputs: Inputs) -> Journal {
  path = options.journal.path()

  // A study isn't begun just to refuse a list of seeds.
  if options.retry is some(which) and io.stat(path) is none { which.check_list(Study(plan)) }
  journal.open(path, plan, options.setup().words(), inputs.digests)
}

// Prints the report, and has the program end by `signal`, or else by any that comes meanwhile.
fn end_with_report(study: Study, format: Format, notes: [Text], signal: SignalKind?) -> u8 {
  // A signal that comes now mustn't leave a table without what follows it.
  (exit_code, late_signal) = sockets.until_signal(stop_signals, time_to_print, () => {
    tasks.uncanceled(forever, () => print_report(study, format, notes))
  })

  if (signal else late_signal) is some(received) { Signals.exit_with_signal(received) }
  exit_code
}

fn report_study(options: ReportOptions) -> u8 fails Trouble {
  claim if succeeds { last print_report returned code and result == code }

  // No report is printed without a warning for each input file that's not as it was.
  claim before print_report(_, _, notes) {
    last inputs.differences returned found and notes.size == found.size
  }

  (plan, input_paths) = plan_file.load()
  {
    saved = journal.read(options.journal.path(), plan)
    warnings = inputs.differences(input_paths, saved.heading.input_files).map(report.input_warning)
    print_report(saved.study, options.format(), warnings)
  } catch e {
    fail match e {
      Unusable(why) => trouble.with_journal(options.journal.text(), why)
      io.Error(error) => trouble.with_file(error)
    }
  }
}

// `notes` are lines for standard error, which come last.
fn print_report(study: Study, format: Format, notes: [Text]) -> u8 {
  claim if succeeds { (result == 0) == study.is_precise() }
  claim if succeeds {
    io.printed() == if format is :csv { report.as_csv(study) } else { report.full(study) }
  }

  claim if succeeds and format is :csv { io.print_error(report.beside_csv(study)) called }

  // The notes are printed even if the table can't be.
  claim print_notes(notes) called

  io.write_stdout(if format is :csv { report.as_csv(study) } else { report.full(study) }) catch e {
    // Part of the table may have been seen, as with `| head`.
    print_notes(notes)
    fail e
  }

  if format is :csv { io.print_error(report.beside_csv(study)) }
  print_notes(notes)
  if study.is_precise() { Exit.precise.code } else { Exit.not_precise.code }
}

fn print_notes(notes: [Text]) {
  for note in notes { io.print_error("{system.unquoted_line(note)}") }
}
