// Journals that are torn, damaged, or joined to another.
import exec { Script }
import io
import sim
import server/scenarios { read_file, run_command, write_file }
import ./machine { refusal, run, seeds_started, show, with_simulator, write_journal }

with scenarios

test "a report isn't upset by a line that's finished while it reads" {
  with_simulator(() => {
    _ = run("--max-runs 2")
    earlier = show()
    _ = run("--max-runs 3")
    later = show()
    whole = read_file("runs") else ""
    write_file("runs", whole.first_bytes(whole.size - 20))

    (result, _) = sim.pause_at_file_operation(
      each(1..=20),
      1m,
      () => show(),
      _ => {
        io.open_to_write("runs").add(whole.last_bytes(20)) catch _ { panic("the disk is sound") }
      },
    )

    expect result == earlier or result == later
  })
}

test "a torn last run is done again, with a word about it, and the whole ones are kept" {
  with_simulator(() => {
    write_file("plan", "min-runs 5\nA 125 5\n")
    write_journal(
      [
        `bc6e749a {"command":["cat","o{seed}"],"first_seed":1,"measurements":["A 125"],"input_files":{}}`,
        `55718508 {"seed":1,"took_ms":60000,"outcome":{"measured":[1.0]}}`,
        `44f3502c {"seed":2,"took_ms":60000,"outcome":{"measured":[1.2]}}`,
      ],
      torn: `6bd011af {"seed":3,"took_ms":60000,"outcome":{"measured":[9.0]`,
    )

    Exec.register("cat", Script { steps: [:stdout("A 125 99\n")] })
    for index, value in ["1.1", "1.5", "1.3"] {
      Exec.register("cat", Script { steps: [:stdout("A 125 {value}\n")] }, ["o{index + 3}"])
    }

    result = run_command("run --plan plan --journal runs --jobs 3 --max-runs 5 cat o\{seed}")
    expect result.exit_code == 0 and result.stderr.contains("wasn't saved whole")
    expect result.stdout == """
      Seat  Band   Mean    +/-  Tolerance  Runs needed  Interval
      A     125   1.220  0.239          5            2  ok

      Runs: 5 counted, 0 failed.
      Most work: A 125.
      Precise: every interval is within its tolerance at 95% confidence.

      """
  })
}

test "a value that was edited in the journal is refused by its line" {
  with_simulator(() => {
    write_file("plan", "min-runs 2\nA 125 5\n")
    write_journal([
      `bc6e749a {"command":["cat","o{seed}"],"first_seed":1,"measurements":["A 125"],"input_files":{}}`,
      `55718508 {"seed":1,"took_ms":60000,"outcome":{"measured":[1.0]}}`,
      `44f3502c {"seed":2,"took_ms":60000,"outcome":{"measured":[1.7]}}`,
      `3f3ff4a7 {"seed":3,"took_ms":60000,"outcome":{"measured":[1.1]}}`,
    ])

    expect show() == refusal("runs: line 3 is damaged. Delete it, and its seed will be run again")
  })
}

test "a journal whose last three runs are damaged is refused, until they're deleted" {
  with_simulator(() => {
    write_file("plan", "A1 125 0.01")
    undamaged = run("--max-runs 10")
    var lines = (read_file("runs") else "").lines().map(line => "{line}\n")
    for index in 8..11 { lines[index] = lines[index].replace("took", "tool") }
    write_file("runs", lines.join(""))

    refused = refusal("runs: line 9 is damaged. Delete it, and its seed will be run again")
    expect run("--max-runs 10") == refused and show() == refused
    expect read_file("runs") == lines.join("")

    write_file("runs", lines[..8].join(""))
    expect run("--max-runs 10").stdout == undamaged.stdout
    expect seeds_started() == "1 2 3 4 5 6 7 8 9 10 8 9 10"
  })
}

test "a journal with a second study joined to it is refused, with advice that keeps them apart" {
  with_simulator(() => {
    first = [
      `bc6e749a {"command":["cat","o{seed}"],"first_seed":1,"measurements":["A 125"],"input_files":{}}`,
      `43ecc217 {"seed":1,"took_ms":2,"outcome":{"measured":[1.0]}}`,
      `20d11191 {"seed":2,"took_ms":2,"outcome":{"measured":[1.2]}}`,
    ].join("\n")
    torn_line = each("", `75774884 {"seed":3,"took_`)
    second = [
      `7efc5d3b {"command":["cat","o{seed}"],"first_seed":3,"measurements":["B 500"],"input_files":{}}`,
      `4b5f5d4f {"seed":3,"took_ms":2,"outcome":{"measured":[2.0]}}`,
      `ef5c5364 {"seed":4,"took_ms":2,"outcome":{"measured":[2.2]}}`,
    ].join("\n")

    joined = "{first}\n{torn_line}{second}\n"
    write_file("runs", joined)
    write_file("plan", "min-runs 2\nA 125 5\n")
    Exec.register("cat", Script { steps: [:stdout("A 125 1.1\n")] })
    refused = refusal(
      "runs: line 4 holds the start of another study. Move that study, from there to the end, to a journal of its own"
    )

    expect show() == refused and show("--csv") == refused
    expect run_command("run --plan plan --journal runs cat o\{seed}") == refused
    expect read_file("runs") == joined and Exec.calls.is_empty()
  })
}
