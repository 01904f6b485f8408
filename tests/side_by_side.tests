// Buffers that grow in turn, as a table's columns do.

import lowfat { Region }
import ./helpers { expect_block, fill_region, repeated, zone }

const page = 4096

// A resize that returns a new start counts as moving the old length.
data Buffers { starts: List<Int>, length: Int = 0, moved_size: Int = 0 }

fn Buffers.new(edit region: Region, count: Int) -> Buffers {
  Buffers { starts: List.filled_by(count, _ => region.allocate(0)) }
}

fn Buffers.grow_each(edit self, edit region: Region, added: Int) {
  for edit start in @starts {
    resized = region.resize(start, @length + added)
    if resized != start { @moved_size += @length }
    start = resized
    region.write_bytes(start + @length + added - 1, [1])
  }

  @length += added
}

fn Buffers.total(self) -> Int { @starts.size * @length }

test "32 buffers that grow to 1 MiB move at most eight times their total" {
  var region = Region.new(64 << 20)
  var buffers = Buffers.new(edit region, 32)
  while buffers.length < 1 << 20 { buffers.grow_each(edit region, page) }
  expect buffers.moved_size <= 8 * buffers.total()
}

test "every zone between grown buffers is still room" {
  var region = Region.new(64 << 20)
  var buffers = Buffers.new(edit region, 8)
  while buffers.length < 33 * zone { buffers.grow_each(edit region, page) }

  expect fill_region(edit region, zone).size == 1752
  bytes = (repeated(0, page - 1) + [1]).repeat(33 * zone / page)
  for start in buffers.starts { expect_block(region, start, 33 * zone, bytes) }
}
