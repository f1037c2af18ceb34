// The commands and their options. The comments on these types are the text of --help.
import cli
import ./format { Format }
import ./retry { Which }
import ./runner { Budget, Positive }
import ./simulator { Setup }

// Reruns a simulator with fresh seeds until every measurement in a plan is precise enough.
pub type Action =
  | run(RunOptions)        // begin a study, or resume it
  | report(ReportOptions)  // print a study as it stands, and run nothing

pub data RunOptions {
  plan: cli.File,             // the measurements and their tolerances
  journal: cli.File,          // where the runs are saved
  timeout: TimeLimit = 10m,   // the time limit for each run
  max_runs: Positive = 1000,  // the budget of runs for the whole study
  max_time: TimeLimit?,       // the budget of time, from now
  jobs: Positive = 1,         // how many runs to do at once
  retry: Which?,              // failed seeds to try again: all, timed-out or a list such as 5,6,31
  csv: Bool,                  // print the table as comma-separated values, and the rest to stderr
  program: cli.Setting,       // the simulator
  arguments: cli.Rest,        // its arguments, with {seed} where the seed goes
}

pub data ReportOptions {
  plan: cli.File,     // the measurements and their tolerances
  journal: cli.File,  // where the runs are saved
  csv: Bool,          // print the table as comma-separated values, and the rest to stderr
}

type TimeLimit = Duration where it > 0s, "has to be more than 0s"

pub Action is cli.Cli

pub RunOptions is cli.Cli {
  retry as "--retry WHICH", program as "SIMULATOR", arguments as "ARGUMENT"
}

pub ReportOptions is cli.Cli

pub fn RunOptions.setup(self) -> Setup {
  Setup { program: @program.setting(), arguments: @arguments.texts(), timeout: @timeout }
}

pub fn RunOptions.budget(self) -> Budget {
  Budget { jobs: @jobs, max_runs: @max_runs, max_time: @max_time else forever }
}

pub fn RunOptions.format(self) -> Format {
  if @csv { :csv } else { :ordinary }
}

pub fn ReportOptions.format(self) -> Format {
  if @csv { :csv } else { :ordinary }
}
