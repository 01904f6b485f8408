// Searches, copies and fills that handle a short range in a few vector instructions. A heap's
// ranges are mostly short and of unpredictable length, so these take as few branches on it as they
// can.

import masks

const row_size = 64

// Returns how far it is from `at` to the first zero, if there's one before `end`. It looks at whole
// rows, even past `end`, so that it needn't wait for the lookup that gives `end`.
pub inline fn find_zero(bytes: [u8], at: Int, end: Int) -> Int? {
  if 0 <= at <= bytes.size - 2 * row_size {
    var distance = masks.first_set_bit(masks.bitmask_x64(k => bytes[at + k] == 0))
    if distance == row_size {
      distance += masks.first_set_bit(masks.bitmask_x64(k => bytes[at + row_size + k] == 0))
    }

    if distance < 2 * row_size and at + distance < end { return distance }
  }

  bytes[at..end].find(0)
}

// Counts the bytes from these two places that are the same, up to the limit.
pub inline fn count_same(bytes: [u8], left: Int, right: Int, limit: Int) -> Int {
  if 0 <= left <= bytes.size - row_size and 0 <= right <= bytes.size - row_size {
    count = masks.first_set_bit(masks.bitmask_x64(k => bytes[left + k] != bytes[right + k]))
    if min(count, limit) < row_size { return min(count, limit) }
  }

  bytes[left..left + limit].common_prefix(bytes[right..right + limit]).size
}
