import file_details
import json
import system { FakeDisk, FakeLog }
import ./journal_lines { whole_line }
import ./outcome { Failure }
import ./samples { failed, measured }

with Fs, Disk, FileInfo, FileControl = FakeDisk.new(), Log = FakeLog.new()

const two_bands = plan.parse("A1 125 1\nA1 250 1")
const command: List<Text> = ["sim", "--seed"]

fn good_run(seed: Int) -> Run { measured(seed, [0.1, F64(seed) / 3.0]) }

// The study has no input files.
fn open_sample(path: Path = "j", planned: Plan = two_bands, words: [Text] = command) -> Journal {
  open(path, planned, words, Map())
}

fn save_runs(seeds: [Int]) {
  var journal = open_sample()
  for seed in seeds { journal.record(good_run(seed)) }
}

fn saved_lines() -> List<Text> { io.read_text("j").lines().map(line => "{line}\n") }

test "a study comes back exactly as it was" {
  var journal = open_sample()
  for seed in [4, 1] { journal.record(good_run(seed)) }
  journal.record(Run { seed: 2, took_ms: 7, outcome: :failed(:missing("A1 250", 1)) })
  (restored, live) = (read("j", two_bands).study, journal.study)
  expect restored.plan == live.plan and restored.estimates == live.estimates
  expect restored.counted == live.counted and restored.failures == live.failures
  expect restored.waiting == live.waiting and restored.first_unfinished == live.first_unfinished
  expect restored.seconds_spent() == live.seconds_spent()
  expect journal.study.counted == [1] and journal.study.waiting.has(4)
}

test "the plan may be rearranged, and its precision changed" {
  save_runs([1, 2])
  study = read("j", plan.parse("confidence 99\nA1 250 5%\nA1 125 3")).study
  expect study.estimates == read("j", two_bands).study.estimates
}

test "the runs of different studies are never mixed" {
  save_runs([1])
  expect open_sample(words: ["sim"]) fails Unusable.other_command(_)
  expect open_sample(planned: plan.parse("A1 125 1\nA1 500 1")) fails Unusable.other_measurements
  expect open_sample(planned: Plan { ..two_bands, first_seed: 2 }) fails Unusable.other_first_seed(
    1
  )
}

test "only one process adds to a journal" {
  first = open_sample()
  expect open_sample() fails Unusable.in_use
  expect first.study.counted.is_empty()
}

test "some other file is left alone" {
  text = each("", "my thesis\n", whole_line("[1]"))
  io.save("j", text)
  expect open_sample() fails Unusable.not_a_journal
  expect io.read_text("j") == text
}

test "a study begins where a link leads, and resumes through it" {
  io.make_folders("scratch")
  file_details.make_symlink("scratch/j", "j")
  save_runs([1])
  save_runs([2])
  expect read("scratch/j", two_bands).study.counted == [1, 2]
}

test "a last line that was cut short anywhere is dropped, and its seed is used again" {
  save_runs([1, 2])
  whole = io.read("j")
  io.save("j", whole[..whole.size - each(1..=saved_lines()[2].size)])
  expect read("j", two_bands).study.counted == [1]
  save_runs([2])
  expect io.read("j") == whole
}

test "damage before the last line is refused, until that line is deleted" {
  save_runs([1, 2, 3])
  var lines = saved_lines()
  lines[2] = lines[2].replace("0.1", "0.7")
  io.save("j", lines.join(""))
  expect open_sample() fails Unusable.damaged(3)
  expect saved_lines() == lines

  lines.remove(2)
  io.save("j", lines.join(""))
  save_runs([2])
  expect read("j", two_bands).study.counted == [1, 2, 3]
}

test "several damaged lines at the end are refused, and none is cut off" {
  save_runs([1, 2, 3, 4])
  var lines = saved_lines()
  first_damaged = each(1..=3)
  for index in first_damaged..lines.size { lines[index] = lines[index].replace("took", "tool") }
  text = lines.join("").trim_suffix(each("", "\n"))
  io.save("j", text)
  expect read("j", two_bands) fails Unusable.damaged(line) and line == first_damaged + 1
  expect open_sample() fails Unusable.damaged(line) and line == first_damaged + 1
  expect io.read_text("j") == text
}

test "one wrong byte, even in place of a newline, can cost only the last run" {
  save_runs([1, 2, 3])
  whole = io.read("j")
  lines = saved_lines()
  last_start = whole.size - lines[3].size
  for at in lines[0].size..whole.size {
    var damaged = copy whole
    damaged[at] ^= 1
    io.save("j", damaged)
    if at < last_start {
      line_number = whole[..at].count(byte => byte == '\n') + 1
      expect open_sample() fails Unusable.damaged(line) and line == line_number
      expect io.read("j") == damaged
    } else {
      expect open_sample().study.counted == [1, 2]
      expect io.read("j") == whole[..last_start]
    }
  }
}

test "a torn run whose last words look like another run is still just torn" {
  words = json.encode(good_run(2))
  {
    var journal = open_sample()
    journal.record(Run { seed: 1, took_ms: 5, outcome: :failed(:exited(1, words)) })
  }

  io.save("j", io.read_text("j").trim_suffix("}\n"))
  expect open_sample().study.is_fresh(1)
}

test "a power cut that garbles the run being saved loses no other" {
  Fs.garbles_torn_writes = true
  save_runs([1, 2])
  {
    var log = io.open_appender("j")
    log.add(run_line(good_run(3)))
  }

  Disk.restart(each(0..40))
  journal = open_sample()
  counted = journal.study.counted
  expect counted == [1, 2] or counted == [1, 2, 3]
}

test "a line whose sync failed doesn't cost the runs that are saved after it" {
  save_runs([1])

  // This is what a run leaves if its sync fails, and so does cutting the line off again.
  {
    file = io.open_to_write("j")
    file.add(run_line(good_run(2)))
    Fs.failing_syncs = 1
    expect file.sync() fails io.Error { .. }
    Fs.lose_added_bytes()
  }

  save_runs([3])
  Disk.restart(each(0..5))
  expect read("j", two_bands).study.counted == [1, 2, 3]
}

test "a last line that's whole, but isn't a run, is refused" {
  save_runs([1])
  io.append_lines("j", whole_line("[1]"))
  expect open_sample() fails Unusable.damaged(3)
}

test "a run that's in the file twice is refused" {
  save_runs([1, 2])
  io.append_lines("j", saved_lines()[1])
  expect read("j", two_bands) fails Unusable.unexpected_run(4, 1)
}

test "a seed may have more runs until one succeeds, and none after that" {
  {
    var journal = open_sample()
    for run in [failed(1, :timed_out), good_run(2), failed(1, :killed(9))] { journal.record(run) }
  }

  expect read("j", two_bands).study.failures == Map.of_pairs([(1, Failure.killed(9))])
  save_runs([1])
  study = read("j", two_bands).study
  expect study.counted == [2, 1] and study.failures.is_empty()

  io.append_lines("j", run_line(each(good_run(1), failed(1, :timed_out))))
  expect read("j", two_bands) fails Unusable.unexpected_run(6, 1)
}

test "a retry that's torn or can't be saved leaves its seed failed, for its old reason" {
  var journal = open_sample()
  journal.record(failed(1, :timed_out))
  retry = each(good_run(1), failed(1, :killed(9)))
  io.save("torn", io.read_text("j") + run_line(retry).trim_suffix("\n"))
  Fs.free_bytes = 0
  expect journal.record(retry) fails io.Error { reason: :full, .. }
  for study in [journal.study, read("j", two_bands).study, read("torn", two_bands).study] {
    expect study.counted.is_empty() and study.failures[1] is :timed_out
  }
}

test "a run that can't be saved doesn't count" {
  var journal = open_sample()
  Fs.free_bytes = 0
  expect journal.record(good_run(1)) fails io.Error { reason: :full, .. }
  expect journal.study.counted.is_empty()
}

// Joins the two, and expects a refusal that names the line where `second` starts.
fn expect_kept_apart(first: [u8], second: [u8]) {
  joined = concat([first, second])
  io.save("joined", joined)
  starts_on = first.count(byte => byte == '\n') + 1
  expect read("joined", two_bands) fails Unusable.another_study(line) and line == starts_on
  expect open_sample("joined") fails Unusable.another_study(line) and line == starts_on
  expect io.read("joined") == joined
}

test "wherever a journal is cut, a study that's joined to it is named, if its heading is whole" {
  save_runs([1, 2])
  whole = io.read("j")
  heading = saved_lines()[0].trim_suffix("\n")
  rest = each("", "\n", "\n{run_line(good_run(3))}", "\r\n", run_line(good_run(3)), heading)
  for cut in 1..=whole.size { expect_kept_apart(whole[..cut], heading + rest) }
}

// What a command or a name may hold that looks like part of a line.
table Lookalike | text: Str {
  field         | "command"
  heading       | `00000000 {"command":[`
  run           | `{"seed":`
  brace         | "}"
  line_end      | "\n"
  letter        | "é"
}

test "whatever a second study is of, and whatever a crash left before it, it's named" (
  torn_line: List<u8>,
  words: List<Lookalike>,
  first_seed: u32,
  kept_bytes: u8,
) {
  save_runs([1, 2])
  names = words.map(word => "{word.text}")
  heading = heading_line(Heading {
    command: names,
    first_seed,
    measurements: names,
    input_files: Map.of(names, name => (name, name)),
  })

  expect_kept_apart(
    concat([io.read("j"), torn_line.filter(byte => byte != '\n')]),
    heading + (run_line(good_run(3)) + run_line(good_run(4))).first_bytes(kept_bytes),
  )
}

test "a second study from before there were input files is named too" {
  save_runs([1])
  heading = whole_line(`{"command":["sim"],"first_seed":1,"measurements":["A1 125"]}`)
  expect_kept_apart(io.read_text("j") + each("", "7577"), heading)
}

test "a heading that a run's last words quote isn't a second study" {
  save_runs([])
  io.append_lines("j", run_line(failed(1, :exited(1, saved_lines()[0]))))
  expect read("j", two_bands).study.failures.has(1)
  io.save("j", io.read_text("j").trim_suffix("}\n"))
  expect open_sample().study.is_fresh(1)
}

test "a journal's own heading isn't a second study, whatever an editor put around it" {
  save_runs([1])
  text = io.read_text("j")
  io.save(
    "j",
    each("\u{feff}{text}", text.replace("\n", "\r\n"), saved_lines()[0].trim_suffix("\n")),
  )
  expect read("j", two_bands) fails Unusable.not_a_journal
}

test "a fault before a second study is named first" {
  save_runs([1, 2])
  lines = saved_lines()
  io.save("j", lines[0] + lines[1].replace("took", "tool") + lines[0])
  expect read("j", two_bands) fails Unusable.damaged(2)
}
