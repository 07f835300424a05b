import bytes

// Measures what one item takes in a list. The list is long enough to hide its own overhead.
pub fn item_bytes<T: Copy + Owned>(item: T) -> Int {
  count = 1 << 18
  total_bytes(List.filled(count, item)) / count
}

pub fn total_bytes<T: Owned>(value: T) -> Int {
  bytes.memory_size(value) else panic("this type can be measured")
}

test "word_bytes and f32_bytes are the sizes of those numbers" {
  expect item_bytes(0) == word_bytes and item_bytes(0.0) == word_bytes
  expect item_bytes(F32(0)) == f32_bytes
}
