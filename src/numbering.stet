// Gives consecutive numbers to words, and the same number to a word that comes again. It's a hash
// table with open addressing, which is reused for each level of a diagram.

// There's more to number than a u32 can tell apart.
pub type TooMany {}

const unused: u32 = 0

// The number of slots is a power of two, and at least half of them are unused.
pub type Numbering {
  first: u32 = 1,
  slots: List<u32> = [],
  pub readonly words: List<u64> = [],  // in the order of their numbers
}

pub fn Numbering.new() -> Numbering { Numbering {} }

// Forgets every word, and makes room for `capacity` of them, to be numbered from `first`.
pub fn Numbering.restart(edit self, first: Int, capacity: Size) {
  require first > 0

  if first + capacity > u32.max_value() { fail TooMany {} }
  @first = u32(first)
  @words.clear()
  @slots.clear()
  @slots.grow_to(2 << capacity.bit_width(), unused)
}

pub inline fn Numbering.number(edit self, word: u64) -> u32 {
  var at = Int(hash(word).mul_high(u64(@slots.size)))
  while @slots[at] != unused {
    if @words[@slots[at] - @first] == word { return @slots[at] }
    at = (at + 1) & (@slots.size - 1)
  }

  if 2 * @words.size >= @slots.size { panic("there are more words than there's room for") }
  @slots[at] = @first + u32(@words.size)
  @words.push(word)
  @slots[at]
}

// The factor is 2^64 over the golden ratio.
inline fn hash(word: u64) -> u64 {
  factor = u64(0x9e37_79b9_7f4a_7c15)
  (word *% factor) ^ word.mul_high(factor)
}
