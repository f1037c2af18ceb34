import csv

test quoted {
  ""          => ""
  "too wide"  => "too wide"
  "1,5k"      => `"1,5k"`
  `Box"2"`    => `"Box""2"""`
  `"`         => `""""`
  "a;b'c"     => "a;b'c"
  "=A1"       => "=A1"
  "\u{feff}A" => "\u{feff}A"
}

test "control characters and direction marks are treated as in the ordinary table" {
  expect encode([["a\u{1b}[2J", "b\r\n\u{0}", "c\u{200e}"]])
    == "a\u{fffd}[2J,b\u{fffd}\u{fffd}\u{fffd},c\n"
}

test "whatever its cells hold, each row is one line, which reads back as those cells" (
  rows: List<[Text; 2]>,
) {
  grid: List<List<Text>> = [["seat", "band"]] + rows.map(row => copy row[..])
  text = encode(grid)
  expect csv.rows(text, ',') == grid.map(cells => cells.map(cell => as_shown(cell)))
  expect text.count("\n") == grid.size and text.ends_with("\n") and not text.has('\r')
}
