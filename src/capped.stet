// What a count means if it's kept in one word: it's exact, unless it's the largest word.

// Stands for itself, and for any number that's too large for a word.
pub const too_large = u64.max_value()

pub spec fn capped(exact: Int) -> Int { min(exact, too_large) }
