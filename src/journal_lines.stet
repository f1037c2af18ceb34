// Writes and reads the lines of a journal. Each is a checksum, a space and JSON. The first is the
// study's heading, and the rest are runs.
import crc
import io
import json { Json }
import ./inputs { Digests }
import ./outcome { Run }

// What has to stay the same for old and new runs to belong together.
pub data Heading {
  command: List<Text>,
  first_seed: u32,
  measurements: List<Text>,
  // A journal from before there were input files doesn't have this.
  input_files: Digests = Map(),
}

pub Heading is Json { is_saved = true }

// A run's or a heading's JSON has its own start just once, since the quotes in a string are
// escaped.
const start_of_run = `{"seed":`
const start_of_heading = `{"command":[`

const checksum_size = 8

pub fn heading_line(heading: Heading) -> Text { line_for(json.encode(heading)) }

pub fn run_line(run: Run) -> Text { line_for(json.encode(run)) }

fn line_for(body: Str) -> Text { "{checksum(body)} {body}\n" }

fn checksum(body: [u8]) -> Text { Int(crc.crc32(0, body)).hex(checksum_size) }

pub type BadLine = no_heading | damaged | another_study

// Reads the journal's first line.
pub fn read_heading(edit reader: io.Reader) -> Heading {
  line = next_line(edit reader) else fail BadLine.no_heading
  if not line.is_whole { fail BadLine.no_heading }
  json.decode_saved<Heading>(line.body()) catch _ { fail BadLine.no_heading }
}

// Returns none at the end of the journal, or at a last line that's torn.
pub fn read_run(edit reader: io.Reader) -> Run? {
  line = try next_line(edit reader)
  if line.is_whole {
    return json.decode_saved<Run>(line.body()) catch _ { fail BadLine.damaged }
  }

  // Each line is synced before the next is written, so a crash can only have torn the last run.
  // Anything more is other damage, and cutting it off would lose runs that were saved.
  is_last = reader.fill(1) == 0
  if is_last and line.bytes.utf8_lossy().count(start_of_run) <= 1 { return none }
  fail BadLine.damaged
}

// A whole line ended with a line feed, and has a checksum that matches.
data Line { bytes: List<u8>, is_whole: Bool }

// Fails if a second study starts on the line, so that it's never taken for a tear or for damage.
fn next_line(edit reader: io.Reader) -> Line? {
  start = reader.position()
  bytes = try reader.read_until('\n')
  has_line_feed = reader.position() - start > bytes.size
  is_whole = has_line_feed and bytes.cut(' ') is (sum, some(body)) and sum == checksum(body).bytes
  line = Line { bytes, is_whole }
  if line.starts_another_study(is_first: start == 0) { fail BadLine.another_study }
  line
}

fn Line.body(self) -> [u8] {
  require @is_whole

  @bytes[checksum_size + 1..]
}

fn Line.starts_another_study(self, is_first: Bool) -> Bool {
  // One checksum covers all of a whole line, so it needn't be searched.
  if @is_whole {
    return not is_first and @body().starts_with(start_of_heading)
  }

  holds_heading(if is_first { past_start(@bytes) } else { @bytes[..] })
}

// Whether a heading and its checksum are anywhere in a line, as when one journal is joined to the
// torn end of another. Anything may follow it, so it ends wherever the checksum comes out right.
fn holds_heading(line: [u8]) -> Bool {
  text = line.utf8_lossy()
  parts = text.split_text(" {start_of_heading}")
  for index in 1..parts.size {
    expected = parts[index - 1].last_bytes(checksum_size).parse_digits(16) else continue
    var sum = crc.crc32(0, start_of_heading)
    for byte in parts[index].bytes {
      sum = crc.crc32(sum, [byte])
      if byte == '}' and sum == expected { return true }
    }
  }

  false
}

// A heading at the very start of the file is the journal's own, even behind an editor's byte-order
// mark. Leaving out its first byte keeps it from being taken for another study's.
fn past_start(first_line: [u8]) -> [u8] {
  line = first_line.strip_prefix("\u{feff}") else first_line
  line.slice(1, line.size) else []
}
