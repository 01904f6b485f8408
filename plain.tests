// The plain version of the classes, written from README.md, for tests to compare with.

const zone = 32 * 1024

fn next_class(size: Int) -> Int {
  if size < 128 { return size + 16 }
  if size >= 128 * 1024 { return size + zone }
  var doubling = 128
  while doubling * 2 <= size { doubling *= 2 }
  size + doubling / 4
}

// Tries each class in turn.
pub fn smallest_class(length: Int, alignment: Int) -> Int {
  var size = 16
  while size < length or not (size % alignment == 0 or size % zone == 0) { size = next_class(size) }
  size
}

pub fn classes_up_to(limit: Int) -> List<Int> {
  var sizes = List<Int>(), size = 16
  while size <= limit {
    sizes.push(size)
    size = next_class(size)
  }

  sizes
}
