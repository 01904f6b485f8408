import lowfat { Region }

pub const zone = 32 * 1024

// Allocates until the region is full.
pub fn fill_region(edit region: Region, length: Int) -> List<Int> {
  var starts = List<Int>()
  loop {
    starts.push(region.allocate(length) catch :out_of_memory { return starts })
  }
}

pub fn block_of(edit region: Region, bytes: [u8]) -> Int {
  start = region.allocate(bytes.size)
  region.write_bytes(start, bytes)
  start
}
