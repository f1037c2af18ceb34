// Reads the plan from the file that the command line names.
import cli
import io
import settings
import ./command_line { Action }
import ./inputs
import ./plan { Plan }
import ./trouble { Trouble }

// Also returns the paths of the plan's input files.
//
// The program may read those files only because the plan is a config (see package.stet), which is
// text that's read inside `settings.load`. To be sure that no other text can choose a file, that
// doesn't let its closure capture anything. So the options can't be passed in, and are read again.
pub fn load() -> (Plan, inputs.Paths) fails Trouble {
  settings.load(() => {
    unreadable = Trouble { message: "can't read the command line again" }
    action = cli.given<Action>() catch _ { fail unreadable }
    path = match action {
      :run(options) => options.plan.path()
      :report(options) => options.plan.path()
    }

    bytes = settings.read_file(path) catch e { fail trouble.with_file(e) }
    text = bytes.utf8() else fail trouble.with_file(io.error(path, :not_utf8))
    parsed = plan.parse(text) catch e { fail trouble.with_plan(e) }
    paths = Map.of(parsed.input_files, name => {
      (name, Path.read(name) else fail trouble.with_input(:unreadable(name, :invalid)))
    })

    (parsed, paths)
  })
}
