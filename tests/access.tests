import lowfat { Region }
import ./helpers { block_of }

test "a step stays in its block, even when a neighbor starts at its end" {
  var region = Region.new(1 << 20)
  [_, start, next] = [1, 2, 3].map(_ => region.allocate(16)) else panic("there are three")
  expect next == start + 16

  expect region.step(start, 15) == start + 15 and region.step(start + 15, -15) == start
  for distance in [-4, 13, Int.min_value(), Int.max_value()] {
    expect region.step(start + 3, distance) fails :out_of_bounds(_, _)
  }

  expect region.step(next + 16, -1) fails :no_block(_)
}

test "a copy that would cross either block's end writes nothing" {
  var region = Region.new(1 << 20)
  short = block_of(edit region, "short")
  long = block_of(edit region, "the long")

  expect region.copy_bytes(to: short, from: long, count: 6) fails :out_of_bounds(_, 6)
  expect region.copy_bytes(to: long, from: short, count: 6) fails :out_of_bounds(_, 6)
  expect region.copy_bytes(to: long + 4, from: short, count: 5) fails :out_of_bounds(_, 5)
  expect region.read_bytes(short, 5) == "short" and region.read_bytes(long, 8) == "the long"

  region.copy_bytes(to: long + 3, from: short, count: 5)
  expect region.read_bytes(long, 8) == "theshort"
}

test "a copy may overlap itself, in either direction" {
  var region = Region.new(1 << 20)
  start = block_of(edit region, "abcdef")
  region.copy_bytes(to: start + 2, from: start, count: 4)
  expect region.read_bytes(start, 6) == "ababcd"
  region.copy_bytes(to: start, from: start + 1, count: 5)
  expect region.read_bytes(start, 6) == "babcdd"
}

test "a count that's negative or too large is refused" {
  var region = Region.new(1 << 20)
  start = block_of(edit region, "abc")
  count = each(Int.min_value(), -1, 3, Int.max_value())

  expect region.fill_bytes(start + 1, '!', count) fails :out_of_bounds(_, _)
  expect region.copy_bytes(start + 1, start, count) fails :out_of_bounds(_, _)
  expect region.read_bytes(start + 1, count) fails :out_of_bounds(_, _)
  expect region.write_bytes(start + 1, "xyz") fails :out_of_bounds(_, 3)

  region.fill_bytes(start + 1, '!', 2)
  expect region.read_bytes(start, 3) == "a!!"
}

test "an empty block allows only operations on no bytes" {
  var region = Region.new(1 << 20)
  start = block_of(edit region, "")
  region.copy_bytes(start, start, 0)
  expect region.step(start, 0) == start and region.read_bytes(start, 0).is_empty()
  expect region.fill_bytes(start, 1, 1) fails :out_of_bounds(_, 1)
}

test "a freed block can't be reached, and its bytes aren't passed on" {
  var region = Region.new(1 << 20)
  start = block_of(edit region, "secret")
  region.free(start)
  expect region.read_bytes(start, 0) fails :no_block(_)
  expect region.write_bytes(start, "x") fails :no_block(_)

  expect region.allocate(6) == start
  expect region.read_bytes(start, 6) == [0, 0, 0, 0, 0, 0]
}
