// Counting in one word. Sums and products stop at the largest word, so any smaller answer is exact.

// Stands for itself, and for any number that's too large for a word.
pub const too_large = u64.max_value()

pub spec fn capped(exact: Int) -> Int { min(exact, too_large) }
