// The plan says which measurements a study wants, and how precisely:
//
//     min-runs 20
//     input-file main hall.txt
//     A1  125  0.05  # seat, band and tolerance
//     A1  250  2%
import ./estimate { Amount, Tolerance }
import ./student { Confidence, Percent }

pub type MinRuns = Int where it >= estimate.runs_for_interval

pub data Target { seat: Text, band: Text, tolerance: Tolerance }

pub fn Target.name(self) -> Text { name_of(@seat, @band) }

pub fn name_of(seat: Str, band: Str) -> Text { "{seat} {band}" }

pub data Plan {
  // These are sorted by name, so that rearranging the file doesn't change what a saved run means.
  targets: Targets,
  min_runs: MinRuns,
  confidence: Confidence,
  first_seed: u32,
  // The paths as the plan spells them, sorted.
  input_files: List<Text>,
}

pub type Targets = List<Target> where it.size > 0

pub table Problem | message: Str {
  unknown_line    | "expected SEAT BAND TOLERANCE, or min-runs, confidence, first-seed or input-file and its value"
  bad_tolerance   | "a tolerance has to be above 0, as in 0.05 or 2%"
  bad_min_runs    | "min-runs has to be a whole number, and at least 2"
  bad_confidence  | "confidence has to be from 50% to 99.9999%"
  bad_first_seed  | "first-seed has to be a whole number from 0 to 4294967295"
  bad_input_file  | "a path can't have a zero byte"
  repeated        | "an earlier line already gives this"
}

pub type InvalidPlan = line(Int, Problem) | no_targets

type Draft {
  targets: List<Target> = [],
  min_runs: MinRuns = 10,
  percent: Percent = 95.0,
  first_seed: u32 = 1,
  input_files: List<Text> = [],
  given: Set<Text> = Set(),
}

pub fn parse(text: Str) -> Plan {
  var draft = Draft {}
  for index, line in with_line_feeds(text.trim_prefix("\u{feff}")).lines() {
    entry = before_comment(line).trim()
    if entry.is_empty() { continue }
    draft.read(entry) catch problem { fail InvalidPlan.line(index + 1, problem) }
  }

  targets = draft.targets.sorted_by(target => target.name())
  if targets.is_empty() { fail InvalidPlan.no_targets }
  Plan {
    targets,
    min_runs: draft.min_runs,
    confidence: Confidence(draft.percent),
    first_seed: draft.first_seed,
    input_files: draft.input_files.sorted(),
  }
}

// A line may end with a line feed, a carriage return or the pair.
fn with_line_feeds(text: Str) -> Text { text.replace("\r\n", "\n").replace("\r", "\n") }

// A # inside a word doesn't begin a comment, since a band may be named for a pitch such as C#4.
fn before_comment(line: Str) -> Str {
  for at, byte in line.bytes {
    if byte == '#' and (at == 0 or line[at - 1].is_space()) { return line[..at] }
  }

  line
}

fn Draft.read(edit self, entry: Str) {
  words = entry.words().list()
  match words {
    ["min-runs", word] => @min_runs = parse_min_runs(word) else fail Problem.bad_min_runs
    ["confidence", word] => @percent = parse_confidence(word) else fail Problem.bad_confidence
    ["first-seed", word] => @first_seed = parse_seed(word) else fail Problem.bad_first_seed
    ["input-file", _, ..] => return @add_input_file(entry.trim_prefix("input-file").trim())
    ["min-runs" | "confidence" | "first-seed" | "input-file", ..] => fail Problem.unknown_line
    [seat, band, word] => {
      tolerance = parse_tolerance(word) else fail Problem.bad_tolerance
      @targets.push(Target { seat, band, tolerance })
    }
    else => fail Problem.unknown_line
  }

  subject = words[..words.size - 1].join(" ")
  if not @given.add(subject) { fail Problem.repeated }
}

fn Draft.add_input_file(edit self, path: Str) {
  if path.has(0) { fail Problem.bad_input_file }
  if not @given.add("input-file {path}") { fail Problem.repeated }
  @input_files.push(path)
}

fn parse_min_runs(word: Str) -> MinRuns? { MinRuns.of(try word.to_int()) }

fn parse_confidence(word: Str) -> Percent? { Percent.of(try word.trim_suffix("%").to_float()) }

fn parse_seed(word: Str) -> u32? { u32.of(try word.to_int()) }

fn parse_tolerance(word: Str) -> Tolerance? {
  amount = try Amount.of(try word.trim_suffix("%").to_float())
  if word.ends_with("%") { :percent_of_mean(amount) } else { :absolute(amount) }
}
