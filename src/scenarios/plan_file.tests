// Reading the plan from its file. ../plan.tests has the rules for its lines.
import server/scenarios { read_file, write_file }
import ../plan
import ../samples { csv_heading }
import ./machine { prints, refusal, run, show, with_simulator }

with scenarios

test "a malformed setting is refused before it can fail every run" {
  with_simulator(() => {
    write_file("plan", "A1 125 5\nmin-runs = 20\n")
    expect run("--max-runs 2") == refusal("line 2 of the plan: {plan.Problem.unknown_line.message}")
    expect read_file("runs") is none and Exec.calls.is_empty()
  })
}

test "a plan that isn't text is refused" {
  with_simulator(() => {
    write_file("plan", [0xff])
    expect run().exit_code == 2 and run() == show()
  })
}

test "a bare carriage return ends a plan's line, and its comment" {
  with_simulator(() => {
    write_file("plan", "A 125 5 # front\rB 125 0.1\r\n# the least\rmin-runs 3\n")
    prints(1, "A 125 1.0\nB 125 2.0")
    prints(2, "A 125 1.2\nB 125 2.1")
    prints(3, "A 125 1.1\nB 125 2.3")
    result = run("--csv --max-runs 3")
    expect result.stdout
      == csv_heading + "B,125,2.133,0.379,0.1,12,too wide\nA,125,1.100,0.248,5,2,ok\n"
    expect result.exit_code == 1 and result.stderr.contains("1 of 2 measurements")
    expect show("--csv").stdout == result.stdout
  })
}

test "a study goes by its plan's confidence and first seed" {
  with_simulator(() => {
    write_file("plan", "min-runs 2\nconfidence 99%\nfirst-seed 5000\nA 125 1\n")
    for index, value in ["1.0", "1.2", "1.1"] { prints(5000 + index, "A 125 {value}") }
    result = run()
    expect result.exit_code == 0 and result.stdout == """
      Seat  Band   Mean    +/-  Tolerance  Runs needed  Interval
      A     125   1.100  0.573          1            3  ok

      Runs: 3 counted, 0 failed.
      Most work: A 125.
      Precise: every interval is within its tolerance at 99% confidence.

      """
  })
}
