const targets = plan.parse("A1 125 1\nA1 250 1").targets

fn outcome_from(output: [u8]) -> Outcome {
  var readings = Readings(targets)
  readings.add(output)
  readings.finish()
}

test "measurements come in any order, among other lines" {
  expect outcome_from("A1 125 1.5\nA1 250 2\n") == :measured([1.5, 2.0])
  expect outcome_from("A1 250 -2e-1\r\n  A1\t125  +1.5") == :measured([1.5, -0.2])
  expect outcome_from("tracing\n50%\rA1 125 1\nB1 125 x\nA1 250 2") == :measured([1.0, 2.0])
}

test "each measurement has to come exactly once" {
  expect outcome_from("") == :failed(:missing("A1 125", 2))
  expect outcome_from("A1 125 1\nA1 2500 2\na1 250 2") == :failed(:missing("A1 250", 1))
  expect outcome_from("A1 125 1\nA1 250 2\nA1 125 1") == :failed(:repeated("A1 125"))
}

test "a value has to be one finite number" {
  value = each("", "nan", "-nan", "inf", "1e999", "1.7e308", "1,5", "1 500", "1.5s", "n/a")
  expect outcome_from("A1 125 1\nA1 250 {value}\n") == :failed(:not_a_number("A1 250"))
}

test "chatter needn't be text" {
  expect outcome_from(concat([[0xff, 0, '\n'], "A1 125 1\nA1 250 2"])) == :measured([1.0, 2.0])
}

test "it doesn't matter where the output is cut into pieces" {
  output = "A1 125 1.25\r\nA1 250 22\n"
  at = each(0..=output.size)
  var readings = Readings(targets)
  readings.add(output[..at])
  readings.add(output[at..])
  expect readings.finish() == :measured([1.25, 22.0])
}

test "no part of an overlong line is read" {
  padding = " ".repeat(longest_line)
  expect outcome_from("A1 250 2{padding}5\nA1 125 1") == :failed(:missing("A1 250", 1))
  expect outcome_from("x{padding}A1 250 2\nA1 125 1") == :failed(:missing("A1 250", 1))
}

// Some of these names begin with others, and they sort differently as text and as numbers.
const names: List<Text> = ["A1 125", "A1 1250", "A10 125", "A2 63", "125 A1"]

test "each value goes to its own measurement, however the plan and the output are ordered" (
  plan_order: [u8; 5],
  output_order: [u8; 5],
) {
  positions: List<Int> = [0, 1, 2, 3, 4]
  planned =
    plan.parse(positions.sorted_by(at => plan_order[at]).map(at => "{names[at]} 1\n").join(""))
  var readings = Readings(planned.targets)
  for at in positions.sorted_by(at => output_order[at]) { readings.add("{names[at]} {at}\n") }

  :measured(values) = readings.finish() else panic("every measurement was printed")
  expect values.map(value => names[value.to_int_clamped(0, 4)])
    == planned.targets.map(target => target.name())
}

test "a byte-order mark doesn't hide the first line" {
  expect outcome_from("\u{feff}A1 125 1.0\nA1 250 2\n") == :measured([1.0, 2.0])
}

test "a mark at the start changes nothing, wherever the output is cut into pieces" {
  // The padding makes the first line as long as one can be, or a byte longer.
  padding = " ".repeat(each(0, longest_line - 8, longest_line - 7))
  first_line = each("", "tracing", "A1 125 x", "A1 125 1") + padding
  output = "{first_line}{each("", "\nA1 250 2", "\r\nA1 250 2\nA1 125 3")}"
  marked = concat(["\u{feff}", output])
  at = each(0..=3)
  var readings = Readings(targets)
  readings.add(marked[..at])
  readings.add(marked[at..])
  expect readings.finish() == outcome_from(output)
}

test "only one mark is ignored, and only at the very start" {
  before = each("\u{feff}", " ", "\n", "tracing\r")
  expect outcome_from("{before}\u{feff}A1 125 1\nA1 250 2") == :failed(:missing("A1 125", 1))
}
