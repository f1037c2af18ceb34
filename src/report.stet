// What the user is told about a study.
import printf
import unicode
import ./bias
import ./forecast
import ./format { Format }
import ./inputs { BadInput }
import ./outcome { Failure }
import ./spreadsheet
import ./study { Study }
import ./wording

// The verdict comes last, where it's still on the screen after a long table.
pub fn full(study: Study) -> Text {
  claim if not study.failures.is_empty() { result.contains(bias.headline) }
  claim result.starts_with(unicode.format_table(grid(study, hardest_first(study)), alignments))
  claim result.ends_with("\n{verdict(study)}\n")

  rows = hardest_first(study)
  unicode.format_table(grid(study, rows), alignments) + "\n{summary(study, rows[0], :ordinary)}\n"
}

// Just the table, for a spreadsheet.
pub fn as_csv(study: Study) -> Text {
  claim result == spreadsheet.encode(csv_grid(study, hardest_first(study)))

  spreadsheet.encode(csv_grid(study, hardest_first(study)))
}

// The rest of the report, which has no place in a spreadsheet.
pub fn beside_csv(study: Study) -> Text {
  claim if not study.failures.is_empty() { result.contains(bias.headline) }
  claim result.ends_with("\n{verdict(study)}")

  summary(study, hardest_first(study)[0], :csv)
}

// All that follows the table, without the last line feed.
fn summary(study: Study, hardest: Row, format: Format) -> Text {
  claim if not study.failures.is_empty() { result.contains(bias.headline) }
  claim result.ends_with("\n{verdict(study)}")

  var text = ""
  if not study.failures.is_empty() {
    text.add("{failed_runs(study)}\n{bias.warning(study, format)}\n")
  }

  if bias.same_value_warning(study) is some(warning) { text.add("{warning}\n\n") }
  text + conclusion(study, hardest)
}

// The report lists a seed that wasn't tried with its old reason, as if it had failed again.
pub fn retry_notes(untried: [Int]) -> List<Text> {
  if untried.is_empty() { [] } else { ["Not retried: {wording.seeds(untried)}."] }
}

// For a report on a study whose input file isn't as it was.
pub fn input_warning(bad: BadInput) -> Text {
  match bad {
    :changed(name) =>
      "Warning: {name} has changed since this study began, so this table is for its old contents."
    :unreadable(name, _) =>
      "Warning: can't read {name}, so it may have changed since this study began."
  }
}

// One line, for while the study is running.
pub fn progress(study: Study, jobs: Int) -> Text {
  total = study.estimates.size
  "{tally(study)}; {total - too_wide_count(study)} of {total} within tolerance; {outlook(study, jobs)}"
}

// One of the plan's targets, by its position there.
data Row { index: Size, runs_needed: Int? }

fn hardest_first(study: Study) -> List<Row> {
  // Each target has just one row.
  claim result.size == study.plan.targets.size
  claim every index in 0..study.plan.targets.size {
    any row in result { row.index == index }
  }

  var rows = List<Row>()
  for index, target in study.plan.targets {
    runs_needed = study.estimates[index].runs_needed(target.tolerance, study.plan.confidence)
    rows.push(Row { index, runs_needed })
  }

  rows.sorted_by(row => (row.runs_needed is not none, -(row.runs_needed else 0)))
}

const alignments: List<unicode.Align> = [:left, :left, :right, :right, :right, :right]

// The table's cells: a heading, and then a line for each row.
fn grid(study: Study, rows: [Row]) -> List<List<Text>> {
  claim result.size == rows.size + 1 and result[0].get(interval_column) == "Interval"
  claim every position, row in rows { is_true_of(result[position + 1], study, row.index) }

  var heading: List<Text> = ["Seat", "Band", "Mean", "+/-", "Tolerance", "Runs needed", "Interval"]
  if not study.failures.is_empty() { heading.push("Possible bias") }
  [heading] + rows.map(row => cells(study, row, :ordinary) + bias_cells(study, row))
}

// Formulas go by position, so there's never a column for possible bias.
fn csv_grid(study: Study, rows: [Row]) -> List<List<Text>> {
  claim result.size == rows.size + 1 and every line in result { line.size == 7 }
  claim every position, row in rows { is_true_of(result[position + 1], study, row.index) }

  heading: List<Text> = ["seat", "band", "mean", "margin", "tolerance", "runs_needed", "interval"]
  [heading] + rows.map(row => cells(study, row, :csv))
}

const interval_column = 6

// Whether a line of the table has the name, the mean and the margin of the target at `index`, and
// says "ok" just if that interval is within its tolerance.
spec fn is_true_of(line: [Text], study: Study, index: Int) -> Bool {
  target = study.plan.targets.get(index) else return false
  estimate = study.estimates.get(index) else return false
  line.size > interval_column
    and line[0] == target.seat
    and line[1] == target.band
    and (line[interval_column] == "ok") == study.is_within_tolerance(index)
    and if estimate.margin(study.plan.confidence) is some(margin) {
      line[2] == wording.rounded(estimate.mean, margin)
        and line[3] == wording.rounded(margin, margin)
    }
}

fn bias_cells(study: Study, row: Row) -> List<Text> {
  shift = bias.possible_shift(study, row.index) else return []
  mark = if bias.exceeds_tolerance(study, row.index) { " !" } else { "" }
  ["{wording.rounded(shift, shift)}{mark}"]
}

fn cells(study: Study, row: Row, format: Format) -> List<Text> {
  claim result.size == 7 and is_true_of(result, study, row.index)

  target = study.plan.targets[row.index]
  estimate = study.estimates[row.index]
  tolerance = match target.tolerance {
    :absolute(amount) => "{amount}"
    :percent_of_mean(percent) => "{percent}%"
  }

  margin = estimate.margin(study.plan.confidence) else {
    blank = format.no_number
    mean = if estimate.count == 0 { blank } else { "{estimate.mean}" }
    return [target.seat, target.band, mean, blank, tolerance, blank, "none yet"]
  }

  runs_needed = match row.runs_needed {
    none => "out of reach"
    some(runs) => if format is :csv { "{runs}" } else { runs.with_commas() }
  }

  [
    target.seat,
    target.band,
    wording.rounded(estimate.mean, margin),
    wording.rounded(margin, margin),
    tolerance,
    runs_needed,
    if study.is_met(row.index) { "ok" } else { "too wide" },
  ]
}

// The two forms of a row differ only where there's no number yet, and in the commas in thousands.
pub proof fn forms_agree(study: Study, row: Row) {
  claim if cells(study, row, :ordinary) returns ordinary
      and cells(study, row, :csv) returns in_csv {
    every column, cell in in_csv {
      cell == ordinary[column]
        or (column is 2 | 3 | 5 and ordinary[column] == "-" and cell == "")
        or (column == 5
          and row.runs_needed is some(runs)
          and ordinary[column] == runs.with_commas()
          and cell == "{runs}")
    }
  }
}

// Every failed seed, with those that failed in the same way on one line.
fn failed_runs(study: Study) -> Text {
  var seeds_by_reason = Map<Text, List<Int>>()
  for seed in study.failures.keys().sorted() {
    seeds_by_reason.get_or_insert(reason(study.failures[seed]), []).push(seed)
  }

  var text = "Failed runs:\n"
  for why, seeds in seeds_by_reason { text.add("  {wording.seeds(seeds)}: {why}\n") }
  text
}

pub fn reason(failure: Failure) -> Text {
  printf.replace_control_chars(match failure {
    :missing(name, 1) => "no value for {name}"
    :missing(name, count) => "no value for {name} and {count - 1} more"
    :not_a_number(name) => "the value for {name} isn't a usable number"
    :repeated(name) => "more than one value for {name}"
    :timed_out => "ran out of time"
    :exited(code, "") => "exit code {code}"
    :exited(code, last_words) => "exit code {code} ({last_words})"
    :killed(signal) => "killed by signal {signal}"
    :left_processes => "left a process running, so its output may be incomplete"
    :needed_terminal => "tried to use the terminal"
  })
}

fn conclusion(study: Study, hardest: Row) -> Text {
  claim result.ends_with("\n{verdict(study)}")

  var text = "Runs: {tally(study)}.\n"
  if not study.recovered.is_empty() {
    text.add("Recovered: {wording.seeds(study.recovered.sorted())}.\n")
  }

  if study.has_intervals() {
    name = printf.replace_control_chars(study.plan.targets[hardest.index].name())
    text.add("Most work: {name}.\n")
  }

  if not study.is_precise() { text.add("Forecast: {outlook(study, jobs: 1)}.\n") }
  text + verdict(study)
}

fn tally(study: Study) -> Text {
  var text =
    "{study.counted.size.with_commas()} counted, {study.failures.size.with_commas()} failed"
  if not study.waiting.is_empty() {
    text.add(", {study.waiting.size.with_commas()} waiting for seed {study.first_unfinished}")
  }

  text
}

fn outlook(study: Study, jobs: Int) -> Text {
  match forecast.of(study) {
    :done => "no more runs are needed"
    :too_early => "too early to say how many more runs are needed"
    :out_of_reach => "a tolerance looks out of reach"
    :about(runs, seconds) => {
      time = wording.rough_time(seconds / F64(min(jobs, runs)))
      "about {wording.runs(runs)} to go, or {time} with {jobs.with_noun("job", "jobs")}"
    }
  }
}

fn too_wide_count(study: Study) -> Int {
  var count = 0
  for index in 0..study.estimates.size {
    if not study.is_met(index) { count += 1 }
  }

  count
}

fn verdict(study: Study) -> Text {
  claim result.starts_with("Precise") == study.is_precise()
  claim result.starts_with("Not precise") == not study.is_precise()
  claim not result.has('\n')

  level = "{study.plan.confidence.percent}% confidence"
  if study.is_precise() {
    caveat = if study.failures.is_empty() { "" } else { ", but failed runs may bias it" }
    return "Precise: every interval is within its tolerance at {level}{caveat}."
  }

  if study.counted.size < study.plan.min_runs {
    return "Not precise: at least {wording.runs(study.plan.min_runs)} have to count."
  }

  "Not precise: too wide at {level} for {too_wide_count(study)} of {study.estimates.size} measurements."
}
