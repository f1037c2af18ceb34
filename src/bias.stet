// The ways in which a study can be precise and still wrong.
//
// A run may fail because of the very thing that's measured, as when a long echo takes too long to
// trace. More runs don't shrink that error, and nothing shows how large it is, so any failure gets
// the warning.
import printf
import ./estimate { Estimate }
import ./format { Format }
import ./study { Study }

pub const headline = "Warning: failed runs could bias the answer."

// How far a mean would move if every failed run had given the most extreme value that was seen.
// It's none if no run failed, or if too few have counted to show how the values vary.
pub fn possible_shift(study: Study, index: Size) -> F64? {
  if study.failures.is_empty() or not study.has_intervals() { return none }

  // The runs after an unfinished seed are in no mean yet, whether or not they failed.
  settled = study.first_unfinished - Int(study.plan.first_seed)
  failed_share = F64(settled - study.counted.size) / F64(settled)
  estimate = study.estimates[index]
  failed_share * max(estimate.highest - estimate.mean, estimate.mean - estimate.lowest)
}

pub fn exceeds_tolerance(study: Study, index: Size) -> Bool {
  allowed = study.plan.targets[index].tolerance.allowed(study.estimates[index].mean)
  possible_shift(study, index) is some(shift) and shift > allowed
}

// For a study that has failed runs.
pub fn warning(study: Study, format: Format) -> Text {
  claim result.starts_with(headline)

  "{headline}\n{details(study, format)}"
}

fn details(study: Study, format: Format) -> Text {
  percent = (F64(study.failures.size) / F64(study.finished_count()) * 100.0).to_fixed(1)
  var text = "  {study.failures.size} of {study.finished_count()} runs failed ({percent}%)"
  text.add(", and the intervals only describe the others.\n")
  if study.has_intervals() {
    text.add(
      "  Possible bias is how far a mean would move if the failed runs had all given the most\n"
    )
    text.add("  extreme value seen so far. Their real values could be further out still.\n")
  }

  var exposed = 0
  for index in 0..study.estimates.size {
    if exceeds_tolerance(study, index) { exposed += 1 }
  }

  if exposed > 0 {
    text.add("  It's beyond the tolerance for {exposed.with_noun("measurement", "measurements")}")
    text.add(if format is :ordinary { ", marked with !.\n" } else { ".\n" })
  }

  if study.failures.any((_, failure) => failure is :timed_out) {
    text.add("  A time limit drops the slowest runs, which may be those with the longest echoes.\n")
    text.add("  To include them, run again with --retry timed-out and a longer --timeout.\n")
  }

  if format is :csv and study.has_intervals() {
    text.add("  To see each measurement's possible bias, use report without --csv.\n")
  }

  text
}

// A measurement that hasn't varied has a margin of 0, though a rare value may be still to come.
pub fn same_value_warning(study: Study) -> Text? {
  if not study.has_intervals() { return none }
  if study.estimates.all(is_constant) {
    return "Warning: every run gave the same values. Check that the simulator uses its seed."
  }

  first = try study.estimates.find_where(is_constant)
  name = printf.replace_control_chars(study.plan.targets[first].name())
  match study.estimates.count(is_constant) - 1 {
    0 => "Warning: {name} gave the same value in every run, so its interval may be too narrow."
    others => "Warning: {name} and {others} more gave the same value in every run, so their intervals may be too narrow."
  }
}

fn is_constant(estimate: Estimate) -> Bool { estimate.lowest == estimate.highest }
