// Tries what's too large for the other tests: millions of blocks, offsets beyond 32 bits, and a
// buffer that grows to 256 MiB.

import lowfat { Block, Region }

data Wrong { what: Text }

fn check(is_right: Bool, what: Str) {
  if not is_right { fail Wrong { what } }
}

fn length_of(number: Int) -> Int { 1 + number * 7919 % 200 }

fn try_many_blocks() {
  size = 256 << 20
  var region = Region.new(size)
  starts = List.filled_by(2_000_000, number => region.allocate(length_of(number)))

  for number, start in starts {
    length = length_of(number)
    for at in [start, start + length - 1] {
      block = region.bounds(at) else fail Wrong { what: "block {number} is missing" }
      check(block.start == start and block.length == length, "a small block's bounds")
    }
  }

  for start in starts { region.free(start) }

  // The side table takes a 64th of the region.
  _ = region.allocate(size - size / 64)
}

// Only the pages that are written take up memory, so the alignment gets past 4 GiB cheaply.
fn try_high_offsets() {
  var region = Region.new((4 << 30) + (1 << 20))
  low = region.allocate(100)
  high = region.allocate(300_000, 1 << 32)
  check(high == 1 << 32, "the aligned block's start")
  check(
    region.bounds(high + 299_999) == Block { start: high, length: 300_000, class_size: 327_680 },
    "the high block's bounds",
  )

  check(region.bounds(high + 300_000) is none, "the offset past the high block")
  region.write_string(low, "far")
  region.copy_string(to: region.step(high, 299_996), from: low)
  check(region.read_string(high + 299_996) == "far", "the copied string")
}

fn try_a_growing_buffer() {
  var region = Region.new(1 << 30)
  var start = region.allocate(0)
  for length in 4096..=256 << 20 by 4096 {
    resized = region.resize(start, length)
    check(resized == start or length <= 128 << 10, "a long buffer's start")
    start = resized
    region.write_bytes(start + length - 1, [1])
  }

  page = List.filled(4095, u8(0)) + [1]
  for at in start..start + (256 << 20) by 4096 {
    check(region.read_bytes(at, 4096) == page, "the grown buffer's bytes")
  }
}

fn main() {
  try_many_blocks()
  try_high_offsets()
  try_a_growing_buffer()
}
