// Whole numbers as they're typed, whether they're shillings, meters or a clause's amount.

// Reads "1800000" or "1,800,000". It refuses "1,80,000", which may have lost a digit.
pub fn read(typed: Str, limit: Int) -> Int? {
  claim if result is some(number) { 0 <= number <= limit }

  text = typed.trim()
  number: Int = try text.replace(",", "").parse_size_clamped()
  if number > limit or (text.has(',') and text != number.with_commas()) { none } else { number }
}

test "only whole numbers within the limit are read, with all of their commas or none" {
  expect read(" 100,000 ", 100_000) == 100_000 and read("100000", 100_000) == 100_000
  expect read("0", 100_000) == 0
  for text in [
    "", "-1", "12.5", "1e3", "12,5", "1,0000", ",100", "1,", "100,001", "99999999999999999999",
  ] {
    expect read(text, 100_000) is none
  }
}
