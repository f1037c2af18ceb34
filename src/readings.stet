// Picks the requested measurements out of what a run prints, as it arrives.
import ./estimate { Value }
import ./outcome { Failure, Outcome }
import ./plan { Target }

// A longer line is taken for chatter, so that a run which prints without end can't fill memory.
const longest_line = 1 << 16

const byte_order_mark = "\u{feff}"

type Reading = absent | value(Value) | unreadable | repeated

pub type Readings {
  by_name: Map<Text, Reading>,
  // The line so far, up to one byte more than a mark and the longest line.
  line: List<u8> = [],
  is_first_line: Bool = true,
}

pub fn Readings.new(targets: [Target]) -> Readings {
  Readings { by_name: Map.of(targets, target => (target.name(), Reading.absent)) }
}

pub fn Readings.add(edit self, output: [u8]) {
  for byte in output {
    // A progress bar ends its line with just a carriage return.
    if byte is '\n' | '\r' {
      @end_line()
    } else if @line.size <= byte_order_mark.size + longest_line {
      @line.push(byte)
    }
  }
}

fn Readings.end_line(edit self) {
  var line = replace(edit @line, [])
  if @is_first_line and line.starts_with(byte_order_mark) {
    line.remove_range(0, byte_order_mark.size)
  }

  @is_first_line = false
  if line.size > longest_line { return }
  text = line.utf8_lossy()
  words = text.words().list()
  [seat, band, ..] = words else return
  edit reading = @by_name.get(plan.name_of(seat, band)) else return
  reading = if reading is not :absent {
    :repeated
  } else if parse_value(words[2..]) is some(value) {
    :value(value)
  } else {
    :unreadable
  }
}

fn parse_value(words: [Str]) -> Value? {
  [word] = words else return none
  Value.of(try word.to_float())
}

// Call this once the output has ended.
pub fn Readings.finish(take self) -> Outcome {
  @end_line()
  outcome_of(@by_name)
}

fn outcome_of(readings: Map<Text, Reading>) -> Outcome {
  // A run succeeds just if every measurement was read, and then gives exactly those values.
  claim (result is :measured(_)) == every _, reading in readings { reading is :value(_) }
  claim if result is :measured(found) {
    found.size == readings.size and every i, entry in readings.entry_list() {
      entry.value is :value(value) and identical(found[i], value)
    }
  }

  var values = List<Value>()
  for name, reading in readings {
    match reading {
      :value(value) => values.push(value)
      :absent =>
        return :failed(Failure.missing(name, readings.count((_, other) => other is :absent)))
      :unreadable => return :failed(:not_a_number(name))
      :repeated => return :failed(:repeated(name))
    }
  }

  :measured(values)
}
