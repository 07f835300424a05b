// Gives consecutive numbers to words, from 1, and the same number to a word that comes again. It's
// a hash table with open addressing.

// There's more to number than a layer can tell apart.
pub data TooMany {}

const unused: u32 = 0
pub const max_number = (1 << 31) - 1

// The number of slots is a power of two, and at least half of them are unused.
pub type Numbering {
  slots: List<u32> = [],
  pub readonly words: List<u64> = [0],  // in the order of their numbers, after a placeholder
}

pub fn Numbering.new() -> Numbering { Numbering {} }

// Forgets every word, and makes room for `capacity` of them.
pub fn Numbering.restart(edit self, capacity: Size) {
  @words.truncate(1)
  @slots.clear()
  @make_room(capacity)
}

// Makes room for this many more words.
pub fn Numbering.make_room(edit self, more: Size) {
  capacity = @words.size - 1 + more
  if capacity > max_number { fail TooMany {} }
  if 2 * capacity < @slots.size { return }
  @slots.clear()
  @slots.grow_to(2 << capacity.bit_width(), unused)
  for number in 1..@words.size { @slots[@slot_of(@words[number])] = u32(number) }
}

// Numbers many words, and has the processor fetch their slots a little ahead.
pub fn Numbering.number_all(edit self, words: [u64]) -> List<u32> {
  var numbers = List<u32>()
  for block in words.chunks(64) {
    for word in block { @slots.prefetch(@home_of(word)) }
    for word in block { numbers.push(@number(word)) }
  }

  numbers
}

pub inline fn Numbering.number(edit self, word: u64) -> u32 {
  at = @slot_of(word)
  if @slots[at] == unused {
    if 2 * @words.size > @slots.size { panic("there are more words than there's room for") }
    @slots[at] = u32(@words.size)
    @words.push(word)
  }

  @slots[at]
}

// Returns the slot that has a word's number, or else the unused one where it belongs.
inline fn Numbering.slot_of(self, word: u64) -> Int {
  var at = @home_of(word)
  while @slots[at] != unused and @words[@slots[at]] != word { at = (at + 1) & (@slots.size - 1) }
  at
}

inline fn Numbering.home_of(self, word: u64) -> Int { Int(hash(word).mul_high(u64(@slots.size))) }

// The factor is 2^64 over the golden ratio.
pub inline fn hash(word: u64) -> u64 {
  factor = u64(0x9e37_79b9_7f4a_7c15)
  (word *% factor) ^ word.mul_high(factor)
}
