test "a plan with every kind of line" {
  plan = parse(
    "\u{feff}# The stalls\r\nmin-runs 20\nconfidence 99%\nfirst-seed 0\n\nB2 1k 2% # far\n A1\t125 0.05"
  )
  expect plan.targets == [
    Target { seat: "A1", band: "125", tolerance: :absolute(0.05) },
    Target { seat: "B2", band: "1k", tolerance: :percent_of_mean(2.0) },
  ]
  expect plan.min_runs == 20 and plan.confidence.percent == 99.0 and plan.first_seed == 0
}

test "the defaults" {
  plan = parse("A1 125 1")
  expect plan.min_runs == 10 and plan.confidence.percent == 95.0 and plan.first_seed == 1
}

test "a plan has to ask for something" { expect parse("min-runs 5\n# A1 125 1") fails :no_targets }

test "a tolerance has to be a positive number" {
  word = each("0", "-1", "0%", "%", "2%%", "nan", "inf", "1e999", "0,05", "50ms")
  expect parse("\nA1 125 {word}") fails :line(2, :bad_tolerance)
}

test "a setting has to be in its range" {
  expect parse("min-runs {each("1", "2.5")}") fails :line(1, :bad_min_runs)
  expect parse("confidence {each("0.95", "100%", "nan")}") fails :line(1, :bad_confidence)
  expect parse("first-seed {each("-1", "4294967296")}") fails :line(1, :bad_first_seed)
}

test "nothing is given twice" {
  expect parse("A1 125 1\nA1  125 2") fails :line(2, :repeated)
  expect parse("min-runs 5\nmin-runs 6") fails :line(2, :repeated)
}

test "a line that isn't understood is refused" {
  expect parse(each("A1", "A1 125", "minruns 5", "A1 125 1 s")) fails :line(1, :unknown_line)
}

test "a name may have a sharp sign" {
  expect parse("A1 C#4 1 #high").targets.map(target => target.name()) == ["A1 C#4"]
}

test "a setting with an equals sign isn't a measurement" {
  expect parse("A 125 5\nmin-runs = 20") fails :line(2, :unknown_line)
}

test "whatever follows a setting's name, the line is that setting or is refused by its number" {
  name = each("min-runs", "confidence", "first-seed")
  var words: List<Text> = []
  for _ in 0..each(0..=3) { words.push(each("=", "60", "60%", "A")) }

  plan = parse("A 125 5\n {name}\t{words.join(" ")} # why\nB 125 5") catch e {
    expect e is :line(2, _) and words != ["60"]
    return
  }

  expect plan.targets.map(target => target.name()) == ["A 125", "B 125"] and words.size == 1
}

test "a setting's name may be a band, or part of a seat" {
  expect parse("confidence2 min-runs 1").targets[0].name() == "confidence2 min-runs"
}

test "an input file's path is the rest of its line, up to any comment" {
  path = each("hall.txt", "main  hall\t2.txt", "../C#4 é", "/halls/input-file", "125 5", "= 20")
  plan = parse("A1 125 1\n\tinput-file  {path}{each("", " \r\n", "  # the model", "\t#")}")
  expect plan.input_files == [path] and plan.targets.size == 1
}

test "a plan may name any number of input files, in any order, but each just once" {
  expect parse("A1 125 1").input_files.is_empty()
  expect parse("input-file a c\nA1 125 1\ninput-file a b").input_files == ["a b", "a c"]
  expect parse("input-file a b\ninput-file c\ninput-file  a b # again") fails :line(3, :repeated)
}

test "an input file has to have a path" {
  expect parse("A1 125 1\ninput-file{each("", " ", " # hall.txt", "=hall.txt")}") fails :line(
    2,
    :unknown_line,
  )
  expect parse("A1 125 1\ninput-file a\u{0}b") fails :line(2, :bad_input_file)
}

table Sample  | text: Str {
  measurement | "A 125 5"
  commented   | "B 125 0.1 # front"
  setting     | "min-runs 20"
  input_file  | "input-file main hall.txt"
  comment     | "# C 125 1"
  blank       | ""
  faulty      | "D 125"
}

table LineEnd     | text: Str {
  line_feed       | "\n"
  carriage_return | "\r"
  pair            | "\r\n"
}

test "whichever line ends a plan has, it means the same, or is refused at the same line" (
  lines: [(Sample, LineEnd); 5],
) {
  var plain = "", mixed = ""
  for (sample, end) in lines[..each(1..=5)] {
    plain.add("{sample.text}\n")

    // Without this, a carriage return and an empty line's line feed would be a pair.
    if mixed.ends_with("\r") and sample is :blank and end is :line_feed { mixed.add(" ") }
    mixed.add(sample.text + end.text)
  }

  expected = parse(plain) catch problem {
    expect parse(mixed) fails found and found == problem
    return
  }

  expect parse(mixed) == expected
}
