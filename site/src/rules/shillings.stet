// Sums of money, as they're typed and shown.
import ./chainage { no_break_space }

pub fn write(sum: Int) -> Text { "KSh{no_break_space}{sum.with_commas()}" }

// Reads "1800000" or "1,800,000". It refuses "1,80,000", which may have lost a digit.
pub fn read(typed: Str, limit: Int) -> Int? {
  claim if result is some(sum) { 0 <= sum <= limit }

  text = typed.trim()
  sum: Int = try text.replace(",", "").parse_size_clamped()
  if sum > limit or (text.has(',') and text != sum.with_commas()) { none } else { sum }
}

test "only whole shillings within the limit are read, with all of their commas or none" {
  expect read(" 100,000 ", 100_000) == 100_000 and read("100000", 100_000) == 100_000
  expect read("0", 100_000) == 0
  for text in [
    "", "-1", "12.5", "1e3", "12,5", "1,0000", ",100", "1,", "100,001", "99999999999999999999",
  ] {
    expect read(text, 100_000) is none
  }
}
