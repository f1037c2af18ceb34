// What came of one run of the simulator.
import ./estimate { Value }

// A run that succeeded has a value for each of the plan's targets, in their order.
pub type Outcome = measured(List<Value>) | failed(Failure)

pub type Failure =
  | missing(first_name: Text, count: Int)
  | not_a_number(name: Text)
  | repeated(name: Text)
