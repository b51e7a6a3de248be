// Sums of money, as they're shown.
import ./chainage { no_break_space }

pub fn write(sum: Int) -> Text { "KSh{no_break_space}{sum.with_commas()}" }
