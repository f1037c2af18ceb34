// Numbers and lengths of time, as people read them.
import printf

// Rounds `number` at the third digit of `scale`, such as a margin, since further digits are noise.
pub fn rounded(number: F64, scale: F64) -> Text {
  last_place = (leading_place(scale) else return "{number}") - 2
  if -9 <= last_place <= 0 and number.abs() < 1e9 { return number.to_fixed(-last_place) }

  first_place = leading_place(number) else return "{number}"
  printf.format_double(number, 'e', (first_place - last_place).clamp(0, 16))
}

// The power of ten that the first digit stands for. Zero has none.
fn leading_place(number: F64) -> Int? { number.abs().log10().floor().to_int(-400, 400) }

pub fn rough_time(seconds: F64) -> Text {
  if seconds < 120.0 { return "{seconds.ceil()} s" }
  if seconds < 7200.0 { return "{(seconds / 60.0).round()} min" }
  if seconds < 172_800.0 { return "{(seconds / 3600.0).round()} h" }
  "{(seconds / 86_400.0).round()} days"
}

pub fn runs(count: Int) -> Text { count.with_noun("run", "runs") }

pub fn seeds(numbers: [Int]) -> Text {
  "{if numbers.size == 1 { "seed" } else { "seeds" }} {numbers.map(seed => "{seed}").join(", ")}"
}
