test "a zero is found at any distance, but not at or past the end" {
  for size in [10, 130, 131, 300] {
    for zero in 0..size {
      var bytes = List.filled(size, u8(0x80))
      bytes[zero] = 0
      for end in [3, zero, zero + 1, size] {
        if end >= 3 { expect find_zero(bytes, 3, end) == bytes[3..end].find(0) }
      }
    }
  }
}

test "the bytes that are the same are counted up to a difference or the limit" {
  for size in [10, 63, 64, 150] {
    for differs in 0..size {
      var bytes = List.filled(2 * size, u8(7))
      bytes[size + differs] = 0x87
      for limit in 0..=size {
        expect count_same(bytes, 0, size, limit) == min(differs, limit)
      }
    }
  }
}
