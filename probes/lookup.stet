// A lookup with nothing around it, so that test/lookup_code.sh can read its machine code.

import lowfat { Block, Region }

export fn look_up(region: Region, at: Int) -> Block? { region.bounds(at) }

// The script has to find fault with each of these, or it can't be trusted with the lookup.

export fn dividing(at: Size, size: u16) -> Int { at / (size | 1) }

export fn looping(starts: [Int], at: Int) -> Int { starts.partition_point(start => start <= at) }

export fn calling(edit region: Region, at: Int) {
  region.free(at) catch _ {}
}
