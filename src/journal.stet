// The journal is the file that lets a study resume. Its first line says what the study is of, and
// each later line is one finished run, so a seed that was retried has several. journal_lines.stet
// has their format.
//
// The means aren't saved. They are worked out again from the runs, so the two can't disagree.
import file_details
import io
import ./inputs { Digests }
import ./journal_lines { BadLine, Heading, heading_line, run_line }
import ./outcome { Run }
import ./plan { Plan }
import ./study { Study }

pub type Unusable =
  | not_a_journal
  | in_use
  | other_command(List<Text>)
  | other_first_seed(u32)
  | other_measurements
  | other_input_files(List<Text>)
  | damaged(line: Int)
  | unexpected_run(line: Int, seed: Int)
  | another_study(line: Int)

// A study that's open for more runs. No other process can add to it until this is dropped.
pub type Journal { pub readonly study: Study, log: io.Appender }

// Resumes the study at `path`, or begins one if there's no such file. `digests` has what each of
// the plan's input files holds now.
pub fn open(path: Path, plan: Plan, command: [Text], digests: Digests) -> Journal {
  require digests.keys() == plan.input_files

  // A link may lead to a file that isn't there yet.
  target = file_details.resolve_link(path)
  if not io.exists(target) {
    heading = Heading {
      command,
      first_seed: plan.first_seed,
      measurements: names_in(plan),
      input_files: digests,
    }

    io.save_new(target, heading_line(heading)) catch io.Error { reason: :exists, .. } {}
  }

  resume(path, plan, command, digests) catch io.Error { reason: :busy, .. } { fail Unusable.in_use }
}

fn resume(path: Path, plan: Plan, command: [Text], digests: Digests) -> Journal {
  found = io.open_appender(path, wait: 0s)
  Contents { heading, study, end } = replay(found.file, plan)
  if heading.command != command { fail Unusable.other_command(heading.command) }
  inputs.check_same(heading.input_files, digests)

  if end < found.size {
    Log.line("the journal's last run wasn't saved whole, so it will be run again")
  } else if study.finished_count() == 0 {
    return Journal { study, log: found }
  }

  // The last line may read back without being on the disk, after a kill or a sync that failed. In
  // the second case no later sync would save it, or what follows it, so the lines are copied.
  io.save_with(path, add => found.file.read_with(max_bytes: end, add))

  // The lock was on the old file, so another process may have got to the new one first.
  log = io.open_appender(path, wait: 0s)
  if log.size != end { fail Unusable.in_use }
  Journal { study, log }
}

// `end` is where the last whole line ends.
pub data Contents { heading: Heading, study: Study, end: Size }

// Reads the study as it stands, even while another process is adding to it.
pub fn read(path: Path, plan: Plan) -> Contents { replay(io.open(path), plan) }

pub fn Journal.record(edit self, run: Run) {
  require @study.accepts(run)

  // A run is on the disk before it counts.
  claim before Study.record(_, _) { io.Appender.sync returned _ }
  claim before io.Appender.sync(_) { io.Appender.add returned _ }
  claim if succeeds {
    @log.added == old @log.added + run_line(run) and @log.synced_size == @log.size
  }

  // The run that counts is the one that was saved, and one that can't be saved changes nothing.
  claim before Study.record(_, recorded) { identical(recorded, run) }
  claim if succeeds { not @study.is_fresh(run.seed) } else { identical(@study, old @study) }
  claim if succeeds { @study.failures.has(run.seed) == (run.outcome is :failed(_)) }
  claim if succeeds { Study.record returned _ }

  @log.add(run_line(run))
  @log.sync()
  @study.record(run)
}

fn names_in(plan: Plan) -> List<Text> { plan.targets.map(target => target.name()) }

fn replay(file: io.File, plan: Plan) -> Contents {
  var reader = file.reader(), line_number = 1
  {
    heading = journal_lines.read_heading(edit reader)
    check_plan_fits(plan, heading)
    var study = Study(plan)
    loop {
      line_number += 1
      end = reader.position()
      run = journal_lines.read_run(edit reader) else return Contents { heading, study, end }
      if not study.accepts(run) { fail Unusable.unexpected_run(line_number, run.seed) }
      study.record(run)
    }
  } catch BadLine(bad) {
    fail match bad {
      :no_heading => Unusable.not_a_journal
      :damaged => Unusable.damaged(line_number)
      :another_study => Unusable.another_study(line_number)
    }
  }
}

fn check_plan_fits(plan: Plan, heading: Heading) {
  if heading.measurements != names_in(plan) { fail Unusable.other_measurements }
  if heading.first_seed != plan.first_seed { fail Unusable.other_first_seed(heading.first_seed) }
  input_files = heading.input_files.keys().sorted()
  if input_files != plan.input_files { fail Unusable.other_input_files(input_files) }
}
