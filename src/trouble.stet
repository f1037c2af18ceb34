// What the user is told when a command is refused, or can't go on.
import io
import shlex
import ./inputs { BadInput }
import ./journal { Unusable }
import ./plan { InvalidPlan }
import ./retry { NeverSaved }
import ./simulator { CannotRun }
import ./wording

pub data Trouble { message: Text }

pub fn no_seed() -> Trouble {
  Trouble { message: "put {simulator.seed_mark} in the simulator's arguments, where the seed goes" }
}

pub fn with_simulator(name: Str, cannot: CannotRun) -> Trouble {
  Trouble { message: "can't run {name}: {cannot.reason}" }
}

pub fn with_retry(never_saved: NeverSaved) -> Trouble {
  seeds = wording.seeds(never_saved.seeds)
  Trouble { message: "can't retry {seeds}, for which this study has no saved run" }
}

pub fn with_plan(invalid: InvalidPlan) -> Trouble {
  Trouble {
    message: match invalid {
      :line(number, problem) => "line {number} of the plan: {problem.message}"
      :no_targets => "the plan has no measurements"
    },
  }
}

pub fn with_file(error: io.Error) -> Trouble { Trouble { message: "{error.unquoted()}" } }

pub fn with_input(bad: BadInput) -> Trouble {
  Trouble {
    message: match bad {
      :changed(name) =>
        "{name} has changed since this study began. Put it back to resume, or name another journal"
      :unreadable(name, reason) => "can't read the input file {name}: {reason}"
    },
  }
}

pub fn with_journal(name: Str, why: Unusable) -> Trouble {
  start_over = "To begin a new study, name another journal"
  problem = match why {
    :not_a_journal => "this isn't a study's journal, so it was left alone"
    :in_use => "another process is running this study"
    :other_command(words) => "this study's command is {shlex.join(words)}. {start_over}"
    :other_first_seed(seed) => "this study's first seed is {seed}. {start_over}"
    :other_measurements => "this study has other measurements than the plan. {start_over}"
    :other_input_files([]) => "this study began with no input files. {start_over}"
    :other_input_files(names) => "this study's input files are {shlex.join(names)}. {start_over}"
    :damaged(line) => "line {line} is damaged. Delete it, and its seed will be run again"
    :unexpected_run(line, seed) =>
      "line {line} repeats seed {seed} or is from another study. Delete that line"
    :another_study(line) => "line {line} holds the start of another study. Move that study, from there to the end, to a journal of its own"
  }

  Trouble { message: "{name}: {problem}" }
}
