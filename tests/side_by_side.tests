// Buffers that grow in turn, as a table's columns do.

import lowfat { Region }
import ./helpers { expect_block, fill_region, repeated, zone }

const page = 4096

// A resize that returns a new start counts as moving the old length.
data Buffers { starts: List<Int>, length: Int = 0, moved_size: Int = 0 }

fn Buffers.new(edit region: Region, count: Int) -> Buffers {
  Buffers { starts: List.filled_by(count, _ => region.allocate(0)) }
}

fn Buffers.grow_each(edit self, edit region: Region, added: Int, alignment: Int = 1) {
  for edit start in @starts {
    resized = region.resize(start, @length + added, alignment)
    if resized != start { @moved_size += @length }
    start = resized
    region.write_bytes(start + @length + added - 1, [1])
  }

  @length += added
}

fn Buffers.total(self) -> Int { @starts.size * @length }

test "32 buffers that grow to 1 MiB move at most eight times their total" {
  var region = Region.new(64 << 20)
  var buffers = Buffers.new(edit region, 32)
  while buffers.length < 1 << 20 { buffers.grow_each(edit region, page) }
  expect buffers.moved_size <= 8 * buffers.total()
}

test "every zone between grown buffers is still room" {
  var region = Region.new(64 << 20)
  var buffers = Buffers.new(edit region, 8)
  while buffers.length < 33 * zone { buffers.grow_each(edit region, page) }

  expect fill_region(edit region, zone).size == 1752
  bytes = (repeated(0, page - 1) + [1]).repeat(33 * zone / page)
  for start in buffers.starts { expect_block(region, start, 33 * zone, bytes) }
}

test "a buffer that moves leaves its neighbor room to grow, unless it has grown by half" {
  var region = Region.new(4 << 20)
  (first, second) = (region.allocate(262_144), region.allocate(262_144))
  expect first == 65_536 and second == 327_680

  (length, new_first, new_second) = each((294_912, 720_896, 327_680), (393_216, 589_824, 983_040))
  expect region.resize(first, length) == new_first
  expect region.resize(second, 393_216) == new_second
}

type BufferCount = Int where 1 <= it <= 100
type RegionZones = Int where 128 <= it <= 1500

// Any round could be the last, so the limit has to hold after each.
fn grow_to_half(count: Int, zone_count: Int, added: Int, alignment: Int) {
  var region = Region.new(zone_count * zone)
  var buffers = Buffers.new(edit region, count)
  while buffers.total() + count * added <= zone_count * zone / 2 {
    buffers.grow_each(edit region, added, alignment)
    expect buffers.moved_size <= 8 * buffers.total()
  }
}

test "any buffers that grow to half of a region move at most eight times their total" (
  count: BufferCount,
  zone_count: RegionZones,
) {
  grow_to_half(count, zone_count, page, 1)
}

test "buffers that grow by any amount, aligned or not, move at most eight times their total" {
  grow_to_half(each(2, 3, 7, 20), 1200, each(500, zone, 100_000), each(1, 2 * zone))
}
