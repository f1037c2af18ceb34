// What the tests in this folder share. They run the real main on a simulated machine, with a
// scripted simulator. The plan is in the file `plan`, and the journal in `runs`.
import exec { Script }
import io
import tasks
import server/scenarios { CommandResult, read_file, run_command, write_file }
import ../journal
import ../main
import ../plan
import ../study { Study }

with scenarios

pub const plan_text = "min-runs 4\nA1 125 0.5\nA1 250 0.5\n"

pub fn plan_with(input_files: [Text], base: Str = plan_text) -> Text {
  base + input_files.map(name => "input-file {name}\n").join("")
}

// Makes the file `hall`, and names it as the plan's one input file.
pub fn add_hall_to_plan() {
  write_file("hall", "1 s")
  write_file("plan", plan_with(["hall"]))
}

pub const last_scripted_seed = 20

// A1 125 is 0 for even seeds and 1 for odd ones, so its margin first gets below 0.5 at seven runs.
pub fn output_for(seed: Int) -> Text { "A1 125 {seed % 2}\nA1 250 {2.0 + F64(seed) / 100.0}\n" }

// Each seed takes 10 s and prints `output_for` it, until the test gives it another script.
pub fn with_simulator(scene: fn()) {
  scenarios.run(main.main, autostart: false, files: [("plan", plan_text)], () => {
    Exec.only_scripts = true
    Exec.register("sim", Script { code: 99, steps: [:stderr("this seed has no script")] })
    for seed in 1..=last_scripted_seed { slow_seed(seed, 10s) }
    scene()
  })
}

pub fn script_seed(seed: Int, script: Script) { Exec.register("sim", script, ["{seed}"]) }

pub fn slow_seed(seed: Int, time: Duration) {
  script_seed(seed, Script { steps: [:sleep(time), :stdout(output_for(seed))] })
}

pub fn prints(seed: Int, line: Str, after: Duration = 0s) {
  script_seed(seed, Script { steps: [:sleep(after), :stdout("{line}\n")] })
}

// The test has to say how each seed goes, with `ends_after`.
pub fn with_timed_simulator(scene: fn()) {
  scenarios.run(
    main.main,
    autostart: false,
    files: [("plan", plan_text)],
    other_programs: _ => timed_simulator(),
    scene,
  )
}

// A script's time only passes while the program is waiting for it. This simulator is a process of
// its own, which carries on while the program is busy. Each seed's file says how its run goes.
fn timed_simulator() -> u8 {
  seed = Env.args()[1].to_int() else panic("it's given a seed")
  fate = io.read_text("./seed-{seed}") catch _ { panic("each seed has a file") }
  [ms, code] = fate.words().filter_map(word => word.to_int()) else panic("it has two numbers")
  _ = tasks.sleep(Duration.from_ms(ms))
  Console.print(output_for(seed))
  u8(code)
}

pub fn ends_after(seed: Int, time: Duration, code: u8 = 0) {
  write_file("seed-{seed}", "{time.ms()} {code}")
}

pub fn run_line(options: Str) -> Text {
  "run --plan plan --journal runs {options} sim --seed \{seed}"
}

pub fn run(options: Str = "") -> CommandResult { run_command(run_line(options)) }

pub fn show(options: Str = "") -> CommandResult {
  run_command("report --plan plan --journal runs {options}")
}

// Leaves a precise study in which seeds 2, 3 and 4 have exited with 9. They'd now succeed in 10 s.
pub fn begin_with_failures(inputs: [Text] = []) {
  write_file("plan", plan_with(inputs, base: "min-runs 2\nA1 250 5\n"))
  for seed in 2..=4 { script_seed(seed, Script { code: 9 }) }
  expect run().exit_code == 0 and seeds_started() == "1 2 3 4 5"
  for seed in 2..=4 { slow_seed(seed, 10s) }
}

pub fn seeds_started() -> Text { Exec.calls.map(words => words[2]).join(" ") }

pub fn saved_study(path: Path = "runs") -> Study {
  journal.read(path, plan.parse(read_file("plan") else panic("each test has a plan"))).study
}

// `torn` is the start of one more line, which has no line feed.
pub fn write_journal(lines: [Str], torn: Str = "") {
  write_file("runs", lines.map(line => "{line}\n").join("") + torn)
}

pub fn refusal(message: Str) -> CommandResult {
  CommandResult { exit_code: 2, stderr: "precise: {message}\n" }
}

pub fn never_saved(seeds: Str) -> CommandResult {
  refusal("can't retry {seeds}, for which this study has no saved run")
}

// There are few values and lengths, so that intervals narrow and widen, and runs end together.
pub type Fate = low | high | crash | overrun
pub type Length = u8 where 1 <= it <= 2
pub type Jobs = u8 where 1 <= it <= 6

// A low run gives 0 for A1 125, and a high one gives 1. One that overruns takes an hour, so the
// command needs a --timeout that's longer than any Length.
pub fn script_fate(seed: Int, fate: Fate, seconds: Length = 1) {
  script_seed(seed, Script {
    code: if fate is :crash { 1 } else { 0 },
    steps: [
      :sleep(if fate is :overrun { 1h } else { 1s * Int(seconds) }),
      :stdout("A1 125 {Int(fate)}\n"),
    ],
  })
}

// Steps are shorter than the 0.1 s that a run waits to be saved.
pub type Step = u8 where it <= 4
pub const step_time = 80ms
