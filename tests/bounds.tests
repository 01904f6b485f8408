import lowfat { Block, Region }
import ../plain
import ./helpers { fill_region, zone }

test "every offset in a block resolves to it, and the rest of its slot resolves to nothing" {
  var region = Region.new(1 << 20)
  start = region.allocate(100)
  for at in start..start + 100 {
    expect region.bounds(at) == Block { start, length: 100, class_size: 112 }
  }

  for at in start + 100..start + 300 { expect region.bounds(at) is none }
  expect region.bounds(start - 1) is none
}

test "offsets outside the region resolve to nothing" {
  var region = Region.new(1 << 20)
  _ = region.allocate(31 * zone)
  expect region.bounds(each(Int.min_value(), -1, 0, 1 << 20, Int.max_value())) is none
}

test "empty blocks are distinct" {
  var region = Region.new(1 << 20)
  alignment = each(1, zone)
  first = region.allocate(0, alignment)
  second = region.allocate(0, alignment)
  expect first != second and region.bounds(first)?.length == 0
  expect region.bounds(first + 1) is none
}

test "in a full region of any class, the blocks resolve and the gaps between them don't" {
  for class_size in plain.classes_up_to(6 * zone) {
    for length in [class_size - 1, class_size] {
      var region = Region.new(if class_size < 2048 { 3 * zone } else { 20 * zone }), end = 0
      starts = fill_region(edit region, length)
      expect starts.size >= 2

      for start in starts {
        expect start >= end
        block = Block { start, length, class_size }
        expect region.bounds(start) == block and region.bounds(start + length - 1) == block
        for gap in end..start by 16 { expect region.bounds(gap) is none }
        end = start + length
      }

      expect region.bounds(end) is none
    }
  }
}

test "blocks of any class resolve after tiny ones have used up the side table" {
  var region = Region.new(8 * zone)
  for class_size in [16, 160, 8192, 16_384] + plain.classes_up_to(4 * zone) {
    starts = fill_region(edit region, class_size)
    for start in starts { region.fill_bytes(start, 1, class_size) }

    var end = 0
    for start in starts.sorted() {
      expect region.bounds(start + class_size - 1)
        == Block { start, length: class_size, class_size }
      for gap in end..start by 16 { expect region.bounds(gap) is none }
      end = start + class_size
    }

    for gap in end..8 * zone by 16 { expect region.bounds(gap) is none }
    for start in starts { region.free(start) }
  }
}

test "a block has its alignment, in the smallest class that gives it" {
  var region = Region.new(4 << 20)
  alignment = 1 << each(0..=19)
  for length in [0, 1, 33, 33, 33, 40_000] {
    start = region.allocate(length, alignment)
    expect start % alignment == 0 and start % 16 == 0
    expect region.bounds(start)
      == Block { start, length, class_size: plain.smallest_class(length, alignment) }
  }
}

test "a class makes do with a short run when a usual one doesn't fit" {
  var region = Region.new(2 * zone)
  expect fill_region(edit region, 20 * 1024).size == 1
}

test "a run of 16-byte slots sets aside two more bytes for each" {
  var region = Region.new(2 * zone)
  expect fill_region(edit region, 16).size == zone / 18
}

test "a request that can't be met is refused" {
  var region = Region.new(1 << 20)
  expect region.allocate(-1) fails :negative_length(-1)
  expect region.allocate(each(31 * zone + 1, Int.max_value())) fails :out_of_memory
  expect region.allocate(1, 1 << 62) fails :out_of_memory
  for alignment in [0, 3, -8, Int.min_value()] {
    expect region.allocate(1, alignment) fails :bad_alignment(_)
  }
}

test "a region of less than two zones holds nothing" {
  var region = Region.new(each(0, 1, zone, 2 * zone - 1))
  expect region.allocate(0) fails :out_of_memory
  expect region.bounds(0) is none
}
