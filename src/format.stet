// The forms that a report can take.

// `no_number` is what goes in a cell that has no number yet. Only the ordinary table has a column
// for possible bias, where it marks the means at risk.
pub table Format | no_number: Str {
  ordinary       | "-"
  csv            | ""
}
