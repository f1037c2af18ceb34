import csv
import ./estimate { Amount, Value }
import ./outcome { Outcome, Run }
import ./samples { FewSeeds, csv_heading, measured, run_with, study_with, values }

fn three_runs() -> List<Outcome> {
  [values([1.9, 1.0, -1.0]), values([2.0, 2.0, 0.0]), values([2.1, 3.0, 1.0])]
}

test "the table has the hardest measurement first" {
  expect full(study_with("min-runs 3\nA1 125 25%\nA1 250 0.2\nB1 125 3", three_runs())) == """
    Seat  Band   Mean    +/-  Tolerance  Runs needed  Interval
    A1    250    2.00   2.48        0.2           99  too wide
    A1    125   2.000  0.248        25%            3  ok
    B1    125    0.00   2.48          3            3  ok

    Runs: 3 counted, 0 failed.
    Most work: A1 250.
    Forecast: about 96 runs to go, or 96 min with 1 job.
    Not precise: too wide at 95% confidence for 1 of 3 measurements.

    """
}

test "a tolerance that's out of reach is the hardest of all" {
  text = full(study_with("A1 125 1\nA1 250 0.001\nB1 125 5%", three_runs()))
  expect text.lines()[1].starts_with("B1") and text.lines()[1].contains("out of reach")
  expect text.contains("Forecast: a tolerance looks out of reach.")
}

test "narrow intervals aren't called precise before the minimum run count" {
  targets = "A1 125 9\nA1 250 9\nB1 125 9"
  expect full(study_with("min-runs 4\n{targets}", three_runs()))
    .ends_with("\nNot precise: at least 4 runs have to count.\n")
  expect full(study_with("min-runs 3\n{targets}", three_runs()))
    .ends_with("\nPrecise: every interval is within its tolerance at 95% confidence.\n")
}

test "a study with no runs" {
  expect full(study_with("A1 125 1", [])) == """
    Seat  Band  Mean  +/-  Tolerance  Runs needed  Interval
    A1    125      -    -          1            -  none yet

    Runs: 0 counted, 0 failed.
    Forecast: too early to say how many more runs are needed.
    Not precise: at least 10 runs have to count.

    """
}

test "every failed seed is listed with its reason" {
  missing: Outcome = :failed(:missing("A1 125", 1))
  text =
    full(study_with("A1 125 1", [missing, values([1.0]), :failed(:repeated("A1 125")), missing]))
  expect text.contains("""
    Failed runs:
      seeds 1, 4: no value for A1 125
      seed 3: more than one value for A1 125
    """)
}

test "runs that don't count yet are mentioned" {
  var study = study_with("A1 125 1", [values([1.0])])
  study.record(measured(3, [1.0]))
  expect full(study).contains("Runs: 1 counted, 0 failed, 1 waiting for seed 2.")
}

test "a precise study with a failed run says that it may be biased" {
  outcomes = three_runs() + [Outcome.failed(:killed(11))]
  expect full(study_with("min-runs 3\nA1 125 25%\nA1 250 9\nB1 125 3", outcomes)) == """
    Seat  Band   Mean    +/-  Tolerance  Runs needed  Interval  Possible bias
    A1    125   2.000  0.248        25%            3  ok        0.0250
    B1    125    0.00   2.48          3            3  ok        0.250
    A1    250    2.00   2.48          9            2  ok        0.250

    Failed runs:
      seed 4: killed by signal 11

    Warning: failed runs could bias the answer.
      1 of 4 runs failed (25.0%), and the intervals only describe the others.
      Possible bias is how far a mean would move if the failed runs had all given the most
      extreme value seen so far. Their real values could be further out still.

    Runs: 3 counted, 1 failed.
    Most work: A1 125.
    Precise: every interval is within its tolerance at 95% confidence, but failed runs may bias it.

    """
}

test "a possible bias beyond the tolerance is marked" {
  outcomes = three_runs() + [Outcome.failed(:timed_out)]
  text = full(study_with("A1 125 1\nA1 250 0.2\nB1 125 1", outcomes))
  expect text.lines()[1].ends_with("too wide  0.250 !") and text.count(" !\n") == 1
}

test "a simulator that seems to ignore its seed gets a warning" {
  expect full(study_with("A1 125 1", [values([2.0]), values([2.0])])).contains("the same values")
}

test "a row is ok at exactly its tolerance, and not just beyond it" {
  outcomes = [values([1.0]), values([2.0])]
  study = study_with("A1 125 1", outcomes)
  margin = study.estimates[0].margin(study.plan.confidence) else panic("there are two runs")

  met = full(study_with("min-runs 2\nA1 125 {margin}", outcomes))
  expect met.contains("  ok\n") and met.contains("\nPrecise:")
  missed = full(study_with("min-runs 2\nA1 125 {F64.from_bits(margin.bits() - 1)}", outcomes))
  expect missed.contains("  too wide\n") and missed.contains("\nNot precise:")
}

test "a run's last words can't put a verdict of their own in the report" {
  text =
    full(study_with("A1 125 1", [:failed(:exited(1, "oh{each("\n", "\r")}Precise: all good"))]))
  expect not text.has('\r') and not text.contains("\nPrecise")
}

test "whatever order runs end in, each failed seed is listed once, beside its own reason" (
  arrivals: List<(u8, Bool?)>,
) {
  var study = study_with("first-seed 0\nA1 125 1", []), expected = List<Text>()
  for (seed, is_late) in arrivals {
    if not study.is_fresh(seed) { continue }
    var outcome = values([1.0])
    if is_late is some(late) {
      outcome = :failed(if late { :timed_out } else { :killed(11) })
      expected.push("{seed} {if late { "ran out of time" } else { "killed by signal 11" }}")
    }

    study.record(run_with(seed, outcome))
  }

  text = full(study)
  var listed = List<Text>()
  for line in text.lines().filter(line => line.starts_with("  seed")) {
    (seeds, some(why)) = line.cut(':') else panic("each line has a reason")
    for seed in seeds.words().list()[1..] { listed.push("{seed.trim_suffix(",")}{why}") }
  }

  expect listed.sorted() == expected.sorted()
}

test "a measurement that hasn't varied gets a warning, and the same verdict" {
  outcomes = [values([1.0, 0.0, 3.0]), values([1.2, 0.0, 3.0])]
  expect full(study_with("min-runs 2\nC 125 0.1\nA 125 5\nB 125 0.1", outcomes)) == """
    Seat  Band  Mean   +/-  Tolerance  Runs needed  Interval
    A     125   1.10  1.27          5            2  ok
    B     125      0     0        0.1            2  ok
    C     125      3     0        0.1            2  ok

    Warning: B 125 and 1 more gave the same value in every run, so their intervals may be too narrow.

    Runs: 2 counted, 0 failed.
    Most work: A 125.
    Precise: every interval is within its tolerance at 95% confidence.

    """
}

test "the report warns of just the measurements whose counted values are all the same" (
  runs: [[Bool; 4]; 3],
) {
  // These are in character order, which the plan's lines aren't.
  names: List<Text> = ["A 1000", "A 125", "B 125", "a 125"]
  counted = runs[..each(0..=3)]
  var study = study_with(
    names.reversed().map(name => "{name} 1\n").join(""),
    counted.map(run => values(run.map(is_high => if is_high { 1.0 } else { 0.0 }))),
  )

  // This one is waiting for an earlier seed, so it's in no interval.
  study.record(measured(9, [7.0, 7.0, 7.0, 7.0]))

  var same = List<Text>()
  for index, name in names {
    if counted.all(run => run[index] == counted[0][index]) { same.push(name) }
  }

  warning: Text = match same {
    _ if counted.size < 2 => ""
    [] => ""
    [_, _, _, _] =>
      "Warning: every run gave the same values. Check that the simulator uses its seed.\n\n"
    [name] =>
      "Warning: {name} gave the same value in every run, so its interval may be too narrow.\n\n"
    [name, ..] => "Warning: {name} and {same.size - 1} more gave the same value in every run, so their intervals may be too narrow.\n\n"
  }

  text = full(study)
  expect text.contains("\n\n{warning}Runs: ") and text.count("Warning") == warning.count("Warning")
}

test "recovered seeds are listed in rising order, whether they count or wait" {
  late = Outcome.failed(:timed_out)
  var study = study_with("A1 125 1", [values([1.0]), late, late])
  for outcome in [late, values([2.0])] { study.record(run_with(1000, outcome)) }
  expect full(study).contains("2 failed, 1 waiting for seed 4.\nRecovered: seed 1000.\nForecast:")

  for seed in [3, 2] { study.record(measured(seed, [3.0])) }

  expect full(study).contains("for seed 4.\nRecovered: seeds 2, 3, 1000.\nMost work:")
}

type Try = late | crashed | gave(i8)

test "apart from its list of recovered seeds, a report is as if each latest try were the only one" (
  tries: List<(FewSeeds, Try, u16)>,
) {
  var study = study_with("min-runs 3\nA1 125 7", [])
  var plain = copy study, latest = Map<Int, Run>(), recovered = List<Int>()
  for (seed, fate, took_ms) in tries {
    outcome: Outcome = match fate {
      :late => :failed(:timed_out)
      :crashed => :failed(:killed(11))
      // These aren't round, so the order of adding them can't tip a printed digit.
      :gave(number) => values([(F64(number) + 200.0).sqrt() * 7.0 + F64(seed).sqrt()])
    }

    if latest.get(seed) is some(earlier) {
      if earlier.outcome is :measured(_) { continue }
      if fate is :gave(_) { recovered.push(seed) }
    }

    latest[seed] = Run { seed, took_ms, outcome }
    study.record(latest[seed])
  }

  for _, run in latest { plain.record(run) }
  var expected = full(plain).lines().map(line => "{line}")
  if not recovered.is_empty() {
    tally_at = expected.find_where(line => line.starts_with("Runs: ")) else panic("it has a tally")
    expected.insert(tally_at + 1, "Recovered: {wording.seeds(recovered.sorted())}.")
  }

  expect full(study) == expected.join("\n") + "\n"
}

test "a CSV cell is empty until it has a number, but a seat may be named -" {
  plan_text = "- 125 2%"
  expect as_csv(study_with(plan_text, [])) == csv_heading + "-,125,,,2%,,none yet\n"
  expect as_csv(study_with(plan_text, [values([-1.0])])) == csv_heading + "-,125,-1,,2%,,none yet\n"
}

test "CSV has seven columns even after a failed run, and no commas between thousands" {
  outcomes = [values([1.0, -1.0]), :failed(:timed_out), values([1.2, 1.0])]
  study = study_with("A 125 0.005\nC 125 2%", outcomes)
  expect full(study).contains("  3,076  too wide  0.0333 !\n")
  expect as_csv(study) == """
    seat,band,mean,margin,tolerance,runs_needed,interval
    C,125,0.0,12.7,2%,out of reach,too wide
    A,125,1.10,1.27,0.005,3076,too wide

    """
}

// What a name is made of. A plan can't put a space or a line break in one.
table Piece       | text: Str {
  letter          | "Ä"
  dash            | "-"
  comma           | ","
  quote           | `"`
  semicolon       | ";"
  equals          | "="
  escape          | "\u{1b}"
  zero_byte       | "\u{0}"
  line_separator  | "\u{2028}"
  direction_mark  | "\u{200e}"
  byte_order_mark | "\u{feff}"
}

data Drawn { seat: List<Piece>, band: List<Piece>, tolerance: Amount, is_percent: Bool }

test "CSV reads back as the ordinary table, but for the commas in thousands and the empty cells" (
  targets: [Drawn; 3],
  runs: [[Value; 3]?; 4],
) {
  var plan_text = "min-runs 2\n"
  for index, Drawn { seat, band, tolerance, is_percent } in targets {
    plan_text.add("{seat.map(piece => piece.text).join("")}{index} ")
    plan_text.add("b{band.map(piece => piece.text).join("")} ")
    plan_text.add("{tolerance}{if is_percent { "%" } else { "" }}\n")
  }

  study = study_with(plan_text, runs[..each(0..=4)].map(run => if run is some(given) {
    :measured(copy given[..])
  } else {
    Outcome.failed(:timed_out)
  }))

  var expected = csv.rows(csv_heading, ',')
  for line in full(study).lines()[1..=targets.size] {
    // Two spaces or more part the columns.
    var row = line.split_text("  ").map(cell => "{cell.trim()}").filter(cell => cell != "")
    row.truncate(7)
    row[5] = row[5].replace(",", "")
    for column in [2, 3, 5] {
      if row[column] == "-" { row[column] = "" }
    }

    expected.push(row)
  }

  text = as_csv(study)
  expect csv.rows(text, ',') == expected
  expect text.starts_with(csv_heading) and text.count("\n") == expected.size and not text.has('\r')
}

test "each form of the report counts the means at risk, and speaks of marks just if it has them" (
  runs: [[Bool; 3]?; 4],
) {
  study = study_with("A 125 0.1\nB 125 0.2\nC 125 9", runs.map(run => if run is some(highs) {
    values(highs.map(is_high => if is_high { 1.0 } else { 0.0 }))
  } else {
    Outcome.failed(:timed_out)
  }))

  at_risk = full(study).count(" !\n")
  for printed in [full(study), as_csv(study) + beside_csv(study)] {
    has_marks = printed.contains(" !\n")
    expect printed.contains("mark") == has_marks and printed.has('!') == has_marks
    if at_risk == 0 {
      expect not printed.contains("beyond the tolerance")
      continue
    }

    counted = if at_risk == 1 { "1 measurement" } else { "{at_risk} measurements" }
    ending = if has_marks { ", marked with !." } else { "." }
    expect printed.contains("\n  It's beyond the tolerance for {counted}{ending}\n")
  }
}
