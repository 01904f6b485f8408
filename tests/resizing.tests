import lowfat { Block, Region }
import ./helpers { block_of, expect_block, fill_region, pattern, repeated, zone }

test "a block stays in its slot, and the bytes that it lost come back as zeros" {
  var region = Region.new(1 << 20)
  start = block_of(edit region, repeated(7, 20))

  expect region.resize(start, 17) == start
  expect region.bounds(start + 17) is none
  expect region.fill_bytes(start, 1, 18) fails :out_of_bounds(_, 18)

  expect region.resize(start, 32) == start
  expect_block(region, start, 32, repeated(7, 17) + repeated(0, 15))
}

test "a string grows in its slot, and then moves to a larger class" {
  var region = Region.new(1 << 20)
  first = block_of(edit region, "heron\0")
  second = block_of(edit region, "egret\0")
  expect region.append_string(to: first, from: second) fails :out_of_bounds(_, _)

  expect region.resize(first, 11) == first
  region.append_string(to: first, from: second)
  expect region.read_string(first) == "heronegret"

  moved = region.resize(first, 100)
  expect moved != first and region.bounds(first) is none
  expect_block(region, moved, 112, concat(["heronegret", repeated(0, 90)]))
  expect region.read_string(second) == "egret"
}

test "a block doesn't remember its alignment, and a length of 0 doesn't free it" {
  var region = Region.new(1 << 20)
  var start = region.allocate(40, 64)
  region.fill_bytes(start, 1, 40)

  start = region.resize(start, 70, 64)
  expect start % 64 == 0
  expect_block(region, start, 128, repeated(1, 40) + repeated(0, 30))

  start = region.resize(start, 70)
  expect_block(region, start, 80, repeated(1, 40) + repeated(0, 30))

  start = region.resize(start, 0)
  expect_block(region, start, 16, [])
  region.free(start)
}

test "a block moves within its class if its start lacks the alignment" {
  var region = Region.new(1 << 20)
  start = block_of(edit region, pattern(zone))
  expect region.resize(start, zone, 4 * zone) == 4 * zone
  expect_block(region, 4 * zone, zone, pattern(zone))
  expect region.bounds(start) is none
}

test "a block that moves shows none of the bytes that its new slot had" {
  var region = Region.new(1 << 20)
  length = each(100, 5000, 200_000)
  start = block_of(edit region, pattern(10))
  used = block_of(edit region, repeated(9, length))
  region.free(used)

  expect region.resize(start, length) == used
  expect region.read_bytes(used, length) == pattern(10) + repeated(0, length - 10)
}

test "a resize is refused for the same faults as freeing and allocating" {
  var region = Region.new(1 << 20)
  start = block_of(edit region, pattern(10))
  match each(0..6) {
    0 => expect region.resize(start + 1, 10) fails :not_a_start(_)
    1 => expect region.resize(start, -1) fails :negative_length(-1)
    2 => expect region.resize(start, 10, 3) fails :bad_alignment(3)
    3 => expect region.resize(start, Int.max_value()) fails :out_of_memory
    4 => expect region.resize(start, 10, 1 << 62) fails :out_of_memory
    else => expect region.resize(each(-1, 0, Int.max_value()), 10) fails :no_block(_)
  }

  expect_block(region, start, 16, pattern(10))
  region.free(start)
  expect region.resize(start, 10) fails :no_block(_)
}

test "a resize is refused for its offset first, then its length, its alignment and lack of room" {
  var region = Region.new(1 << 20)
  start = region.allocate(10)
  expect region.resize(start + 10, -1, 3) fails :no_block(_)
  expect region.resize(start + 1, -1, 3) fails :not_a_start(_)
  expect region.resize(start, -1, 3) fails :negative_length(-1)
  expect region.resize(start, 2 << 20, 3) fails :bad_alignment(3)
  expect region.resize(start, 2 << 20, 1) fails :out_of_memory
}

test "a block of whole zones grows and shrinks where it is" {
  var region = Region.new(1 << 20)
  start = block_of(edit region, repeated(9, 600_000))

  expect region.resize(start, 1_015_808) == start
  expect region.resize(start, 1_015_809) fails :out_of_memory
  expect_block(region, start, 1_015_808, repeated(9, 600_000) + repeated(0, 415_808))

  expect region.resize(start, 200_000) == start
  expect_block(region, start, 229_376, repeated(9, 200_000))
  expect region.bounds(start + each(200_000, 229_376, 1_015_807)) is none
  expect region.allocate(786_432) == start + 229_376
}

test "each zone of a resized block resolves to its latest length" {
  var region = Region.new(1 << 20)
  start = block_of(edit region, pattern(5 * zone))
  for length in [7 * zone - 1, 20 * zone, 6 * zone + 1, zone, 9 * zone] {
    expect region.resize(start, length) == start
    block = Block { start, length, class_size: length.round_up(zone) }
    for at in start..32 * zone by zone {
      expect region.bounds(at) == if at < block.end() { block } else { none }
    }
  }

  expect_block(region, start, 9 * zone, pattern(zone) + repeated(0, 8 * zone))
}

test "a block grows over a run that has no live block, but not over one that has" {
  var region = Region.new(1 << 20)
  start = block_of(edit region, pattern(2 * zone))
  region.free(region.allocate(each(16, 5000, 40_000)))
  expect region.resize(start, 3 * zone) == start

  neighbor = block_of(edit region, "egret")
  moved = region.resize(start, 4 * zone)
  expect moved != start and region.bounds(start) is none
  expect_block(region, moved, 4 * zone, pattern(2 * zone) + repeated(0, 2 * zone))
  expect_block(region, neighbor, 16, "egret")
}

test "a block's new place may overlap its old one" {
  var region = Region.new(1 << 20)
  bytes = List.filled_by(327_680, i => u8(i % 251))
  first = region.allocate(327_680)
  second = block_of(edit region, bytes)
  third = block_of(edit region, pattern(360_448))
  expect first < second < third and region.allocate(0) fails :out_of_memory
  region.free(first)

  expect region.resize(second, 655_361) fails :out_of_memory
  expect_block(region, second, 327_680, bytes)
  expect_block(region, third, 360_448, pattern(360_448))

  expect region.resize(second, 655_360) == first
  expect_block(region, first, 655_360, bytes + repeated(0, 327_680))
  expect_block(region, third, 360_448, pattern(360_448))
}

test "a block can move up over itself, for an alignment" {
  var region = Region.new(12 * zone)
  start = block_of(edit region, pattern(8 * zone))
  expect region.resize(start, 8 * zone, 4 * zone) == 4 * zone
  expect_block(region, 4 * zone, 8 * zone, pattern(8 * zone))
  expect region.allocate(3 * zone) == start
}

test "a region's only zone changes class with its only block" {
  var region = Region.new(64 << 10)
  var start = region.allocate(10)
  region.write_string(start, "heron")
  for (length, class_size) in [(1000, 1024), (32_768, 32_768), (6, 16)] {
    start = region.resize(start, length)
    expect_block(region, start, class_size, concat(["heron", repeated(0, length - 5)]))
  }

  second = block_of(edit region, "egret\0")
  expect region.resize(start, 17) fails :out_of_memory
  expect_block(region, start, 16, "heron\0")
  expect_block(region, second, 16, "egret\0")
}

test "a block keeps the bytes that were where its new run's entries go" {
  var region = Region.new(64 << 10)
  starts = fill_region(edit region, 1024)
  last = starts[each(28..32)]
  region.write_bytes(last, pattern(1024))
  for start in starts {
    if start != last { region.free(start) }
  }

  length = each(16, 48, 112)
  moved = region.resize(last, length)
  expect_block(region, moved, length, pattern(length))
}

test "in a full region, a shrink is refused if the smaller class has no room" {
  var region = Region.new(4 * zone)
  start = fill_region(edit region, 1024)[0]
  region.write_bytes(start, pattern(1024))
  expect region.resize(start, 10) fails :out_of_memory
  expect_block(region, start, 1024, pattern(1024))
}
