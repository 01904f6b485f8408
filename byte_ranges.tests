test "a zero is found at any distance, but not at or past the end" {
  for size in [10, 130, 131, 300] {
    for zero in 0..size {
      var bytes = List.filled(size, u8(0x80))
      bytes[zero] = 0
      for end in [3, zero, zero + 1, size] {
        if end >= 3 { expect find_zero(bytes, 3, end) == bytes[3..end].find(0) }
      }
    }
  }
}

test "the bytes that are the same are counted up to a difference or the limit" {
  for size in [10, 63, 64, 150] {
    for differs in 0..size {
      var bytes = List.filled(2 * size, u8(7))
      bytes[size + differs] = 0x87
      for limit in 0..=size {
        expect count_same(bytes, 0, size, limit) == min(differs, limit)
      }
    }
  }
}

fn distinct_bytes(size: Size) -> List<u8> { List.filled_by(size, i => u8(1 + i % 251)) }

test "a move of any length, with any overlap, is the same as a plain one" {
  for count in 0..300 {
    for to in [0, 1, 69, 70, 71, 73, 86, 135, 70 + count] {
      var bytes = distinct_bytes(max(to, 70) + count), expected = copy bytes
      move(edit bytes, to, 70, count)
      expected.copy_items(70, to, count)
      expect bytes == expected
    }
  }
}

test "a fill of any length reaches every byte" {
  for count in 0..300 {
    var bytes = distinct_bytes(count)
    fill(edit bytes, 0xfe)
    expect bytes == List.filled(count, u8(0xfe))
  }
}

test "a short text is copied, unless it has a zero anywhere" {
  for size in 0..140 {
    text = distinct_bytes(size)
    var to = List.filled(size, u8(0xfe))
    for zero in 0..size {
      expect not copy_short_text(edit to, text[..zero] + [0] + text[zero + 1..])
      expect to == List.filled(size, u8(0xfe))
    }

    expect copy_short_text(edit to, text) == (4 <= size <= 128)
    if 4 <= size <= 128 { expect to == text }
  }
}
