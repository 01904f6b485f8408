import lowfat { Region }
import ./helpers { block_of, expect_block, fill_region, pattern, repeated, zone }

fn counting(from: Int, end: Int) -> List<u8> { List.filled_by(end - from, i => u8(from + i)) }

fn without(bytes: [u8], position: Int, count: Int) -> List<u8> {
  concat([bytes[..position], bytes[position + count..]])
}

test "a string loses its first word" {
  var region = Region.new(1 << 20)
  start = region.allocate(12)
  region.write_string(start, "heron egret")

  expect region.cut_bytes(start, 6) == start
  expect_block(region, start, 16, "egret\0")
  expect region.read_string(start) == "egret"
  expect region.bounds(start + 6) is none
  expect region.fill_bytes(start, 1, 7) fails :out_of_bounds(_, 7)
}

test "a cut returns its block's start, and the room that it leaves comes back as zeros" {
  var region = Region.new(1 << 20)
  start = block_of(edit region, counting(0, 32))

  expect region.cut_bytes(start + 10, 8) == start
  expect_block(region, start, 32, counting(0, 10) + counting(18, 32))

  expect region.resize(start, 32) == start
  expect_block(region, start, 32, counting(0, 10) + counting(18, 32) + repeated(0, 8))
}

test "a string that loses its zero is unterminated, until a resize gives it another" {
  var region = Region.new(1 << 20)
  start = region.allocate(6)
  region.write_string(start, "heron")

  expect region.cut_bytes(start + 5, 1) == start
  expect region.string_length(start) fails :unterminated(_)

  expect region.resize(start, 6) == start
  expect region.read_string(start) == "heron"
}

test "the slot that a cut block leaves is used again, and has none of its bytes" {
  var region = Region.new(1 << 20)
  expect region.allocate(17) == 32_768
  region.write_string(32_768, "heron grey egret")

  expect region.cut_bytes(32_774, 5) == 65_536
  expect region.bounds(32_768) is none

  expect region.allocate(20) == 32_768
  expect_block(region, 32_768, 32, repeated(0, 20))
  expect region.read_string(65_536) == "heron egret"
}

test "a cut may take a block's last bytes, or none, or all of them" {
  var region = Region.new(1 << 20)
  first = block_of(edit region, repeated(1, 10))
  second = block_of(edit region, repeated(2, 10))

  expect region.cut_bytes(first + 7, 3) == first
  expect_block(region, first, 16, repeated(1, 7))
  expect region.cut_bytes(first, 0) == first
  expect_block(region, first, 16, repeated(1, 7))
  expect region.cut_bytes(first, 7) == first
  expect_block(region, first, 16, [])
  expect region.cut_bytes(first, 0) == first

  region.free(first)
  expect_block(region, second, 16, repeated(2, 10))
}

test "a cut is refused as a fill would be, and then for its alignment" {
  var region = Region.new(1 << 20)
  start = block_of(edit region, pattern(10))
  match each(0..8) {
    0 => expect region.cut_bytes(start + 7, 4) fails :out_of_bounds(_, 4)
    1 => expect region.cut_bytes(start, -1) fails :out_of_bounds(_, -1)
    2 => expect region.cut_bytes(start, Int.max_value()) fails :out_of_bounds(_, _)
    3 => expect region.cut_bytes(start + 10, 0) fails :no_block(_)
    4 => expect region.cut_bytes(start, 1, 3) fails :bad_alignment(3)
    5 => expect region.cut_bytes(start, 11, 3) fails :out_of_bounds(_, 11)
    6 => expect region.cut_bytes(start, 1, 1 << 62) fails :out_of_memory
    else => expect region.cut_bytes(each(-1, 0, Int.max_value()), -1, 0) fails :no_block(_)
  }

  expect_block(region, start, 16, pattern(10))
}

test "a cut keeps a block's start with its alignment, but doesn't remember that" {
  var region = Region.new(1 << 20)
  start = region.allocate(60, 64)
  region.write_bytes(start, counting(0, 60))

  expect region.cut_bytes(start, 20, 64) == start
  expect_block(region, start, 64, counting(20, 60))

  moved = region.cut_bytes(start + 5, 0)
  expect_block(region, moved, 48, counting(20, 60))
}

test "a block that's cut moves to its smallest class" {
  var region = Region.new(1 << 20)
  length = each(1000, 200_000)
  start = block_of(edit region, pattern(length))
  position = each(0, 30, 100)

  moved = region.cut_bytes(start + position, length - 100)
  expect_block(region, moved, 112, without(pattern(length), position, length - 100))
  expect region.bounds(start) is none
}

test "a block of whole zones stays, and keeps the bytes that were in the zones that it drops" {
  var region = Region.new(1 << 20)
  start = block_of(edit region, pattern(31 * zone))
  position = each(0, 100_000, 7 * zone)

  expect region.cut_bytes(start + position, 24 * zone) == start
  expect region.allocate(24 * zone) == start + 7 * zone
  expect_block(region, start, 7 * zone, without(pattern(31 * zone), position, 24 * zone))
}

test "a block that's cut can move up over itself, for an alignment" {
  var region = Region.new(12 * zone)
  start = block_of(edit region, pattern(8 * zone))
  position = each(0, 5 * zone)

  expect region.cut_bytes(start + position, 1000, 4 * zone) == 4 * zone
  expect_block(region, 4 * zone, 8 * zone, without(pattern(8 * zone), position, 1000))
}

test "a region's only block keeps the bytes that were where its new run's entries go" {
  var region = Region.new(64 << 10)
  start = block_of(edit region, pattern(zone))
  moved = region.cut_bytes(start + 8, zone - 48)
  expect_block(region, moved, 48, without(pattern(zone), 8, zone - 48))
}

test "in a full region, a cut that's refused for lack of room removes nothing" {
  var region = Region.new(4 * zone)
  start = fill_region(edit region, 1024)[0]
  region.write_bytes(start, pattern(1024))

  expect region.cut_bytes(start + 10, 500) fails :out_of_memory
  expect_block(region, start, 1024, pattern(1024))

  expect region.cut_bytes(start + 10, 100) == start
  expect_block(region, start, 1024, without(pattern(1024), 10, 100))
}

test "a few scattered blocks are enough to have a cut refused" {
  var region = Region.new(1 << 20), kept = List<Int>()
  for start in fill_region(edit region, 17) {
    if start % zone < 2 * 32 { kept.push(start) } else { region.free(start) }
  }

  expect kept.size == 62
  start = kept[each(0, 31, 61)]
  region.write_bytes(start, pattern(17))
  expect region.cut_bytes(start, 1) fails :out_of_memory
  expect_block(region, start, 32, pattern(17))
}
