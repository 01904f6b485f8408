// Tries what's too large for the other tests: millions of blocks, offsets beyond 32 bits, a
// buffer that grows to 256 MiB, cuts from one that long, and buffers that grow side by side.

import lowfat { Block, Region }
import runtime

data Wrong { what: Text }

fn check(is_right: Bool, what: Str) {
  if not is_right { fail Wrong { what } }
}

fn length_of(number: Int) -> Int { 1 + number * 7919 % 200 }

fn try_many_blocks() {
  size = 256 << 20
  var region = Region.new(size)
  starts = List.filled_by(2_000_000, number => region.allocate(length_of(number)))

  for number, start in starts {
    length = length_of(number)
    for at in [start, start + length - 1] {
      block = region.bounds(at) else fail Wrong { what: "block {number} is missing" }
      check(block.start == start and block.length == length, "a small block's bounds")
    }
  }

  for start in starts { region.free(start) }

  // The side table takes a 64th of the region.
  _ = region.allocate(size - size / 64)
}

// Only the pages that are written take up memory, so the alignment gets past 4 GiB cheaply.
fn try_high_offsets() {
  var region = Region.new((4 << 30) + (1 << 20))
  low = region.allocate(100)
  high = region.allocate(300_000, 1 << 32)
  check(high == 1 << 32, "the aligned block's start")
  check(
    region.bounds(high + 299_999) == Block { start: high, length: 300_000, class_size: 327_680 },
    "the high block's bounds",
  )

  check(region.bounds(high + 300_000) is none, "the offset past the high block")
  region.write_string(low, "far")
  region.copy_string(to: region.step(high, 299_996), from: low)
  check(region.read_string(high + 299_996) == "far", "the copied string")
}

const page_size = 4096

// Grows buffers in turn, a page at a time, and checks their bounds and bytes. For each resize that
// moved a buffer, it returns the length that was moved.
fn grow_buffers(count: Int, size: Int) -> List<Int> {
  var region = Region.new(1 << 30), moved_lengths = List<Int>()
  var starts = List.filled_by(count, _ => region.allocate(0))
  for length in page_size..=size by page_size {
    for edit start in starts {
      resized = region.resize(start, length)
      if resized != start { moved_lengths.push(length - page_size) }
      start = resized
      region.write_bytes(start + length - 1, [1])
    }
  }

  page = List.filled(page_size - 1, u8(0)) + [1]
  for start in starts {
    block = Block { start, length: size, class_size: size }
    check(region.bounds(start) == block, "a buffer's bounds")
    for at in start..start + size by page_size {
      check(region.read_bytes(at, page_size) == page, "a buffer's bytes")
    }
  }

  moved_lengths
}

fn try_a_growing_buffer() {
  check(grow_buffers(1, 256 << 20).all(length => length < 128 << 10), "a long buffer's start")
}

fn try_buffers_side_by_side(count: Int, size: Int) {
  moved_size = grow_buffers(count, size).sum()
  check(moved_size <= 4 << 30, "{count} buffers moved {moved_size} bytes")
}

// Unlike the clock, this doesn't count the time that other programs take.
fn cpu_micros() -> Int {
  runtime.read(:cpu_micros) else panic("a native program has CPU time")
}

fn try_cuts_near_an_end() {
  size = 256 << 20
  var region = Region.new(1 << 30)
  start = region.allocate(size)
  before_fill = cpu_micros()
  region.fill_bytes(start, 1, size)
  fill_micros = cpu_micros() - before_fill
  region.write_bytes(start + size - 1, [2])

  before_cuts = cpu_micros()
  for done in 0..10_000 {
    check(region.cut_bytes(start + size - done - 2, 1) == start, "the cut block's start")
  }

  check(cpu_micros() - before_cuts < fill_micros, "the time that the cuts took")
  length = 268_425_456
  check(region.bounds(start)?.length == length, "the cut block's length")
  check(region.read_bytes(start, length - 1).all(byte => byte == 1), "the cut block's bytes")
  check(region.read_bytes(start + length - 1, 1) == [2], "the cut block's last byte")
}

fn main() {
  try_many_blocks()
  try_high_offsets()
  try_a_growing_buffer()
  try_buffers_side_by_side(32, 16 << 20)
  try_buffers_side_by_side(256, 2 << 20)
  try_cuts_near_an_end()
}
