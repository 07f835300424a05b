// A job has to say how much memory it holds (sharing.stet). It adds that up from two kinds of
// constant.
//
// One that's named after a type, such as `load_bytes`, is derived: it's what one item of that type
// takes in a list. It's declared beside the type, and a test fails if a new field makes it wrong.
// A new list needs a term in its job's sum.
//
// One that's named a margin is a guess, for what's hard to add up, such as a list's spare room. No
// margin has been measured alone. test/within_budget_generated.py measures whole runs, to see that
// they're enough together.

// An Int, a u64 or an F64.
pub const word_bytes = 8

pub const f32_bytes = 4
