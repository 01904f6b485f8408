// Searches, copies and fills that handle a short range in a few vector instructions. A heap's
// ranges are mostly short and of unpredictable length, so these seldom branch on it.

import masks

const vector_size = 64

// Returns how far it is from `at` to the first zero, if there's one before `end`. It looks at whole
// vectors, even past `end`, so that it needn't wait for the lookup that gives `end`.
pub inline fn find_zero(bytes: [u8], at: Int, end: Int) -> Int? {
  proved require 0 <= at <= end <= bytes.size

  if 0 <= at <= bytes.size - 2 * vector_size {
    var distance = masks.first_set_bit(masks.bitmask_x64(k => bytes[at + k] == 0))
    if distance == vector_size {
      distance += masks.first_set_bit(masks.bitmask_x64(k => bytes[at + vector_size + k] == 0))
    }

    if distance < 2 * vector_size and at + distance < end { return distance }
  }

  bytes[at..end].find(0)
}

// Counts the bytes from these two places that are the same, up to the limit.
pub inline fn count_same(bytes: [u8], left: Int, right: Int, limit: Int) -> Int {
  proved require 0 <= limit <= bytes.size,
    0 <= left <= bytes.size - limit,
    0 <= right <= bytes.size - limit
  claim 0 <= result <= limit
  claim every i in 0..result { bytes[left + i] == bytes[right + i] }
  claim result == limit or bytes[left + result] != bytes[right + result]

  if 0 <= left <= bytes.size - vector_size and 0 <= right <= bytes.size - vector_size {
    count = masks.first_set_bit(masks.bitmask_x64(k => bytes[left + k] != bytes[right + k]))
    if min(count, limit) < vector_size { return min(count, limit) }
  }

  bytes[left..left + limit].common_prefix(bytes[right..right + limit]).size
}

// The two ranges may overlap. Blending one vector into the destination would take fewer branches,
// but was slower, since it has to wait for the destination's old bytes.
pub inline fn move(edit bytes: [u8], to: Int, from: Int, count: Int) {
  require 0 <= count <= bytes.size, 0 <= to <= bytes.size - count, 0 <= from <= bytes.size - count

  if count < 16 {
    if count >= 4 {
      move_words(edit bytes, to, from, count)
    } else if count > 0 {
      move_pieces<1>(edit bytes, to, from, count)
    }
  } else if count <= 64 {
    move_pieces<16>(edit bytes, to, from, count)
  } else if count <= 128 {
    move_pieces<32>(edit bytes, to, from, count)
  } else {
    bytes.copy_items(from, to, count)
  }
}

pub inline fn fill(edit bytes: [u8], byte: u8) {
  if bytes.size < 16 {
    if bytes.size >= 4 {
      fill_pieces<4>(edit bytes, byte)
    } else if bytes.size > 0 {
      fill_pieces<1>(edit bytes, byte)
    }
  } else if bytes.size <= 64 {
    fill_pieces<16>(edit bytes, byte)
  } else if bytes.size <= 128 {
    fill_pieces<32>(edit bytes, byte)
  } else {
    bytes.fill(byte)
  }
}

// Copies a text of 4 to 128 bytes, if it has no zero, and returns whether it did. Searching and
// copying together saves guessing at the text's length twice.
pub inline fn copy_short_text(edit to: [u8], text: [u8]) -> Bool {
  require to.size == text.size
  claim if result { to == text and not text.has(0) } else { to == old to }

  if text.size < 16 {
    text.size >= 4 and copy_text_words(edit to, text)
  } else if text.size <= 64 {
    copy_text_pieces<16>(edit to, text)
  } else {
    text.size <= 128 and copy_text_pieces<32>(edit to, text)
  }
}

// Four pieces of n bytes, two from each end, cover any count from n to 4n by overlapping.
inline fn move_pieces<n>(edit bytes: [u8], to: Int, from: Int, count: Int) {
  last = count - n
  inset = min(n, last)
  first_piece = load<n>(bytes, from)
  second_piece = load<n>(bytes, from + inset)
  third_piece = load<n>(bytes, from + last - inset)
  last_piece = load<n>(bytes, from + last)
  store(edit bytes, to, first_piece)
  store(edit bytes, to + inset, second_piece)
  store(edit bytes, to + last - inset, third_piece)
  store(edit bytes, to + last, last_piece)
}

// This is move_pieces<4>, which the compiler would do a byte at a time.
inline fn move_words(edit bytes: [u8], to: Int, from: Int, count: Int) {
  last = count - 4
  inset = min(4, last)
  first_piece = bytes.load_le32(from)
  second_piece = bytes.load_le32(from + inset)
  third_piece = bytes.load_le32(from + last - inset)
  last_piece = bytes.load_le32(from + last)
  bytes.store_le32(to, first_piece)
  bytes.store_le32(to + inset, second_piece)
  bytes.store_le32(to + last - inset, third_piece)
  bytes.store_le32(to + last, last_piece)
}

inline fn fill_pieces<n>(edit bytes: [u8], byte: u8) {
  last = bytes.size - n
  inset = min(n, last)
  piece = [byte; n]
  store(edit bytes, 0, piece)
  store(edit bytes, inset, piece)
  store(edit bytes, last - inset, piece)
  store(edit bytes, last, piece)
}

inline fn copy_text_pieces<n>(edit to: [u8], text: [u8]) -> Bool {
  last = text.size - n
  inset = min(n, last)
  first_piece = load<n>(text, 0)
  second_piece = load<n>(text, inset)
  third_piece = load<n>(text, last - inset)
  last_piece = load<n>(text, last)

  var zeros: u32 = 0
  for k in 0..n {
    least = min(min(first_piece[k], second_piece[k]), min(third_piece[k], last_piece[k]))
    zeros |= if least == 0 { u32(1) << k } else { 0 }
  }

  if zeros != 0 { return false }
  store(edit to, 0, first_piece)
  store(edit to, inset, second_piece)
  store(edit to, last - inset, third_piece)
  store(edit to, last, last_piece)
  true
}

inline fn copy_text_words(edit to: [u8], text: [u8]) -> Bool {
  last = text.size - 4
  inset = min(4, last)
  if has_zero(text, 0)
      | has_zero(text, inset)
      | has_zero(text, last - inset)
      | has_zero(text, last) {
    return false
  }

  to.store_le32(0, text.load_le32(0))
  to.store_le32(inset, text.load_le32(inset))
  to.store_le32(last - inset, text.load_le32(last - inset))
  to.store_le32(last, text.load_le32(last))
  true
}

// Tests four bytes. Taking 1 from each turns a top bit on only if there's a zero to borrow for.
inline fn has_zero(bytes: [u8], at: Int) -> Bool {
  require 0 <= at <= bytes.size - 4
  claim result == (bytes[at] == 0 or bytes[at + 1] == 0 or bytes[at + 2] == 0 or bytes[at + 3] == 0)

  word = bytes.load_le32(at)
  (word -% 0x0101_0101) & ~word & 0x8080_8080 != 0
}

inline fn load<n>(bytes: [u8], at: Int) -> [u8; n] {
  var piece = [u8(0); n]
  piece.copy_from(bytes[at..at + n])
  piece
}

inline fn store<n>(edit bytes: [u8], at: Int, piece: [u8; n]) { bytes[at..at + n].copy_from(piece) }
