// The journal is the file that lets a study resume. Its first line says what the study is of, and
// each later line is one finished run, so a seed that was retried has several. A line is a
// checksum, a space and JSON.
//
// The means aren't saved. They are worked out again from the runs, so the two can't disagree.
import crc
import file_details
import io
import json { Json }
import ./inputs { Digests }
import ./outcome { Run }
import ./plan { Plan }
import ./study { Study }

// What has to stay the same for old and new runs to belong together.
data Header {
  command: List<Text>,
  first_seed: u32,
  measurements: List<Text>,
  // A journal from before there were input files doesn't have this.
  input_files: Digests = Map(),
}

Header is Json { is_saved = true }

pub type Unusable =
  | not_a_journal
  | in_use
  | other_command(List<Text>)
  | other_first_seed(u32)
  | other_measurements
  | other_input_files(List<Text>)
  | damaged(line: Int)
  | unexpected_run(line: Int, seed: Int)
  | another_study(line: Int)

// A study that's open for more runs. No other process can add to it until this is dropped.
pub type Journal { pub readonly study: Study, log: io.Appender }

// Resumes the study at `path`, or begins one if there's no such file. `digests` has what each of
// the plan's input files holds now.
pub fn open(path: Path, plan: Plan, command: [Text], digests: Digests) -> Journal {
  require digests.keys() == plan.input_files

  // A link may lead to a file that isn't there yet.
  target = file_details.resolve_link(path)
  if not io.exists(target) {
    header = Header {
      command,
      first_seed: plan.first_seed,
      measurements: names_in(plan),
      input_files: digests,
    }

    io.save_new(target, line_for(json.encode(header))) catch io.Error { reason: :exists, .. } {}
  }

  resume(path, plan, command, digests) catch io.Error { reason: :busy, .. } { fail Unusable.in_use }
}

fn resume(path: Path, plan: Plan, command: [Text], digests: Digests) -> Journal {
  found = io.open_appender(path, wait: 0s)
  Contents { header, study, end } = replay(found.file, plan)
  if header.command != command { fail Unusable.other_command(header.command) }
  inputs.check_same(header.input_files, digests)

  if end < found.size {
    Log.line("the journal's last run wasn't saved whole, so it will be run again")
  } else if study.finished_count() == 0 {
    return Journal { study, log: found }
  }

  // The last line may read back without being on the disk, after a kill or a sync that failed. In
  // the second case no later sync would save it, or what follows it, so the lines are copied.
  io.save_with(path, add => found.file.read_with(max_bytes: end, add))

  // The lock was on the old file, so another process may have got to the new one first.
  log = io.open_appender(path, wait: 0s)
  if log.size != end { fail Unusable.in_use }
  Journal { study, log }
}

// `digests` has what each of the plan's input files held when the study began.
pub data Snapshot { study: Study, digests: Digests }

// Reads the study as it stands, even while another process is adding to it.
pub fn read(path: Path, plan: Plan) -> Snapshot {
  contents = replay(io.open(path), plan)
  Snapshot { study: contents.study, digests: contents.header.input_files }
}

pub fn Journal.record(edit self, run: Run) {
  require @study.accepts(run)

  // A run is on the disk before it counts.
  claim before Study.record(_, _) { io.Appender.sync returned _ }
  claim before io.Appender.sync(_) { io.Appender.add returned _ }
  claim if succeeds {
    @log.added == old @log.added + line_of(run) and @log.synced_size == @log.size
  }

  // The run that counts is the one that was saved, and one that can't be saved changes nothing.
  claim before Study.record(_, recorded) { identical(recorded, run) }
  claim if succeeds { not @study.is_fresh(run.seed) } else { identical(@study, old @study) }
  claim if succeeds { @study.failures.has(run.seed) == (run.outcome is :failed(_)) }
  claim if succeeds { Study.record returned _ }

  @log.add(line_of(run))
  @log.sync()
  @study.record(run)
}

fn names_in(plan: Plan) -> List<Text> { plan.targets.map(target => target.name()) }

// `end` is where the last whole line ends.
data Contents { header: Header, study: Study, end: Size }

fn replay(file: io.File, plan: Plan) -> Contents {
  var reader = file.reader()
  first_line = match next_line(edit reader) {
    :whole(body) => body
    :torn(line) | :damaged(line) if holds_header(past_start(line)) => fail Unusable.another_study(1)
    _ => fail Unusable.not_a_journal
  }

  header = json.decode_saved<Header>(first_line) catch _ { fail Unusable.not_a_journal }
  if header.measurements != names_in(plan) { fail Unusable.other_measurements }
  if header.first_seed != plan.first_seed { fail Unusable.other_first_seed(header.first_seed) }
  input_files = header.input_files.keys().sorted()
  if input_files != plan.input_files { fail Unusable.other_input_files(input_files) }

  var study = Study(plan), line_number = 2
  loop {
    end = reader.position()
    match next_line(edit reader) {
      :whole(body) if body.starts_with(start_of_header) => fail Unusable.another_study(line_number)
      :whole(body) => {
        run = json.decode_saved<Run>(body) catch _ { fail Unusable.damaged(line_number) }
        if not study.accepts(run) { fail Unusable.unexpected_run(line_number, run.seed) }
        study.record(run)
      }
      :torn(line) | :damaged(line) if holds_header(line) => fail Unusable.another_study(line_number)
      :damaged(_) => fail Unusable.damaged(line_number)
      :torn(_) | :end => return Contents { header, study, end }
    }

    line_number += 1
  }
}

type Line = whole(body: List<u8>) | torn(List<u8>) | damaged(List<u8>) | end

// A run's or a header's JSON has its own start just once, since the quotes in a string are escaped.
const start_of_run = `{"seed":`
const start_of_header = `{"command":[`

fn next_line(edit reader: io.Reader) -> Line {
  start = reader.position()
  line = reader.read_until('\n') else return :end
  has_newline = reader.position() - start > line.size
  if has_newline and line.cut(' ') is (sum, some(body)) and sum == checksum(body).bytes {
    return :whole(body)
  }

  // Each line is synced before the next is written, so a crash can only have torn the last run.
  // Anything more is other damage, and cutting it off would lose runs that were saved.
  is_last = reader.fill(1) == 0
  if is_last and line.utf8_lossy().count(start_of_run) <= 1 { :torn(line) } else { :damaged(line) }
}

// Whether a header and its checksum are anywhere in a line, as when one journal is joined to the
// torn end of another. Anything may follow it, so it ends wherever the checksum comes out right.
fn holds_header(line: [u8]) -> Bool {
  text = line.utf8_lossy()
  parts = text.split_text(" {start_of_header}")
  for index in 1..parts.size {
    expected = parts[index - 1].last_bytes(checksum_size).parse_digits(16) else continue
    var sum = crc.crc32(0, start_of_header)
    for byte in parts[index].bytes {
      sum = crc.crc32(sum, [byte])
      if byte == '}' and sum == expected { return true }
    }
  }

  false
}

// A header at the very start of the file is the journal's own, even behind an editor's byte-order
// mark. Leaving out its first byte keeps it from being taken for another study's.
fn past_start(first_line: [u8]) -> [u8] {
  line = first_line.strip_prefix("\u{feff}") else first_line
  line.slice(1, line.size) else []
}

fn line_of(run: Run) -> Text { line_for(json.encode(run)) }

fn line_for(body: Str) -> Text { "{checksum(body)} {body}\n" }

const checksum_size = 8

fn checksum(body: [u8]) -> Text { Int(crc.crc32(0, body)).hex(checksum_size) }
