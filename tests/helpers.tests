import lowfat { Block, Region }

pub const zone = 32 * 1024

// Allocates until the region is full.
pub fn fill_region(edit region: Region, length: Int) -> List<Int> {
  var starts = List<Int>()
  loop {
    starts.push(region.allocate(length) catch :out_of_memory { return starts })
  }
}

pub fn block_of(edit region: Region, bytes: [u8]) -> Int {
  start = region.allocate(bytes.size)
  region.write_bytes(start, bytes)
  start
}

pub fn repeated(byte: u8, count: Int) -> List<u8> { List.filled(count, byte) }

// Bytes that show it if they're shifted, or if a zero takes the place of one.
pub fn pattern(count: Int) -> List<u8> { List.filled_by(count, i => u8(1 + i % 251)) }

// Checks the block's bounds from both of its ends, and all of its bytes.
pub fn expect_block(region: Region, start: Int, class_size: Int, bytes: [u8]) {
  block = Block { start, length: bytes.size, class_size }
  expect region.bounds(start) == block and region.bounds(max(block.end() - 1, start)) == block
  expect region.read_bytes(start, bytes.size) == bytes
}
