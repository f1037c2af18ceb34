// What the user is told about a study.
import printf
import unicode
import ./bias
import ./forecast
import ./outcome { Failure }
import ./study { Study }
import ./wording

// The verdict comes last, where it's still on the screen after a long table.
pub fn full(study: Study) -> Text {
  claim if not study.failures.is_empty() { result.contains(bias.headline) }

  rows = hardest_first(study)
  var text = table_of(study, rows) + "\n"
  if not study.failures.is_empty() { text.add("{failed_runs(study)}\n{bias.warning(study)}\n") }
  if bias.ignores_seed(study) { text.add("{bias.same_values_warning}\n\n") }
  text + conclusion(study, rows[0])
}

// One line, for while the study is running.
pub fn progress(study: Study, jobs: Int) -> Text {
  total = study.estimates.size
  "{tally(study)}; {total - too_wide_count(study)} of {total} within tolerance; {outlook(study, jobs)}"
}

// One of the plan's targets, by its position there.
data Row { index: Size, runs_needed: Int? }

fn hardest_first(study: Study) -> List<Row> {
  var rows = List<Row>()
  for index, target in study.plan.targets {
    runs_needed = study.estimates[index].runs_needed(target.tolerance, study.plan.confidence)
    rows.push(Row { index, runs_needed })
  }

  rows.sorted_by(row => (row.runs_needed is not none, -(row.runs_needed else 0)))
}

fn table_of(study: Study, rows: [Row]) -> Text {
  var heading: List<Text> = ["Seat", "Band", "Mean", "+/-", "Tolerance", "Runs needed", "Interval"]
  if not study.failures.is_empty() { heading.push("Possible bias") }
  unicode.format_table([heading] + rows.map(row => cells(study, row) + bias_cells(study, row)), [
    :left,
    :left,
    :right,
    :right,
    :right,
    :right,
  ])
}

fn bias_cells(study: Study, row: Row) -> List<Text> {
  shift = bias.possible_shift(study, row.index) else return []
  mark = if bias.exceeds_tolerance(study, row.index) { " !" } else { "" }
  ["{wording.rounded(shift, shift)}{mark}"]
}

fn cells(study: Study, row: Row) -> List<Text> {
  target = study.plan.targets[row.index]
  estimate = study.estimates[row.index]
  tolerance = match target.tolerance {
    :absolute(amount) => "{amount}"
    :percent_of_mean(percent) => "{percent}%"
  }

  margin = estimate.margin(study.plan.confidence) else {
    mean = if estimate.count == 0 { "-" } else { "{estimate.mean}" }
    return [target.seat, target.band, mean, "-", tolerance, "-", "none yet"]
  }

  [
    target.seat,
    target.band,
    wording.rounded(estimate.mean, margin),
    wording.rounded(margin, margin),
    tolerance,
    row.runs_needed?.with_commas() else "out of reach",
    if study.is_met(row.index) { "ok" } else { "too wide" },
  ]
}

// Every failed seed, with those that failed in the same way on one line.
fn failed_runs(study: Study) -> Text {
  var seeds_by_reason = Map<Text, List<Text>>()
  for seed in study.failures.keys().sorted() {
    seeds_by_reason.get_or_insert(reason(study.failures[seed]), []).push("{seed}")
  }

  var text = "Failed runs:\n"
  for why, seeds in seeds_by_reason {
    text.add("  {if seeds.size == 1 { "seed" } else { "seeds" }} {seeds.join(", ")}: {why}\n")
  }

  text
}

pub fn reason(failure: Failure) -> Text {
  printf.replace_control_chars(match failure {
    :missing(name, 1) => "no value for {name}"
    :missing(name, count) => "no value for {name} and {count - 1} more"
    :not_a_number(name) => "the value for {name} isn't a usable number"
    :repeated(name) => "more than one value for {name}"
    :timed_out => "ran out of time"
    :exited(code, "") => "exit code {code}"
    :exited(code, last_words) => "exit code {code} ({last_words})"
    :killed(signal) => "killed by signal {signal}"
    :left_processes => "left a process running, so its output may be incomplete"
    :needed_terminal => "tried to use the terminal"
  })
}

fn conclusion(study: Study, hardest: Row) -> Text {
  var text = "Runs: {tally(study)}.\n"
  if study.counted.size >= 2 {
    name = printf.replace_control_chars(study.plan.targets[hardest.index].name())
    text.add("Most work: {name}.\n")
  }

  if not study.is_precise() { text.add("Forecast: {outlook(study, jobs: 1)}.\n") }
  text + "{verdict(study)}\n"
}

fn tally(study: Study) -> Text {
  var text =
    "{study.counted.size.with_commas()} counted, {study.failures.size.with_commas()} failed"
  if not study.waiting.is_empty() {
    text.add(", {study.waiting.size.with_commas()} waiting for seed {study.first_unfinished}")
  }

  text
}

fn outlook(study: Study, jobs: Int) -> Text {
  match forecast.of(study) {
    :done => "no more runs are needed"
    :too_early => "too early to say how many more runs are needed"
    :out_of_reach => "a tolerance looks out of reach"
    :about(runs, seconds) => {
      time = wording.rough_time(seconds / F64(min(jobs, runs)))
      "about {wording.runs(runs)} to go, or {time} with {jobs.with_noun("job", "jobs")}"
    }
  }
}

fn too_wide_count(study: Study) -> Int {
  var count = 0
  for index in 0..study.estimates.size {
    if not study.is_met(index) { count += 1 }
  }

  count
}

fn verdict(study: Study) -> Text {
  claim result.starts_with("Precise") == study.is_precise()

  level = "{study.plan.confidence.percent}% confidence"
  if study.is_precise() {
    caveat = if study.failures.is_empty() { "" } else { ", but failed runs may bias it" }
    return "Precise: every interval is within its tolerance at {level}{caveat}."
  }

  if study.counted.size < study.plan.min_runs {
    return "Not precise: at least {wording.runs(study.plan.min_runs)} have to count."
  }

  "Not precise: too wide at {level} for {too_wide_count(study)} of {study.estimates.size} measurements."
}
