// What came of one run of the simulator.
import json { Json }
import ./estimate { Value }

pub data Run { seed: Int, took_ms: Size, outcome: Outcome }
pub Run is Json { is_saved = true }

// A run that succeeded has a value for each of the plan's targets, in their order.
pub type Outcome = measured(List<Value>) | failed(Failure)

pub type Failure =
  | missing(first_name: Text, count: Int)
  | not_a_number(name: Text)
  | repeated(name: Text)
  | timed_out
  // `last_words` is the last line of the run's standard error, which usually says what went wrong.
  | exited(code: Int, last_words: Text)
  | killed(signal: Int)
  | left_processes
  | needed_terminal
