// A line with the right checksum, whatever it holds. Reading lines is tested in journal.tests.
pub fn whole_line(body: Str) -> Text { line_for(body) }

test "lines are written as they are in journals that already exist" {
  heading = Heading { command: ["cat", "o\{seed}"], first_seed: 1, measurements: ["A 125"] }
  expect heading_line(heading)
    == `bc6e749a {"command":["cat","o{seed}"],"first_seed":1,"measurements":["A 125"],"input_files":{}}`
      + "\n"
  expect run_line(Run { seed: 2, took_ms: 60_000, outcome: :measured([1.2]) })
    == `44f3502c {"seed":2,"took_ms":60000,"outcome":{"measured":[1.2]}}` + "\n"
}
