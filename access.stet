// Checked stepping, reading, writing, copying and filling. Each call checks all of its bounds
// before it writes a byte.

part of lowfat

// Moves an offset forward or back inside its block. Use this in place of +, since an offset that
// has strayed into another block can't be told from one that was meant for it.
pub inline fn Region.step(self, at: Int, distance: Int) -> Size fails Refusal {
  claim never panics
  claim terminates
  claim succeeds
    == (@bounds(at) is some(block)
      and (distance == 0 or block.start <= at + distance < block.start + block.length))
  claim if succeeds { result == at + distance }
  claim if fails {
    if @bounds(at) is none { fails :no_block(at) } else { fails :out_of_bounds(at, distance) }
  }

  block = @bounds(at) else fail :no_block(at)
  if not block.start - at <= distance < block.end() - at and distance != 0 {
    fail :out_of_bounds(at, distance)
  }

  at + distance
}

// Lends the bytes, without copying them.
pub inline fn Region.read_bytes(self, at: Int, count: Int) -> [u8] fails Refusal {
  claim never panics
  claim terminates
  claim succeeds == @fits(at, count)
  claim if fails refusal { @refuses_range(at, count, refusal) }
  claim if succeeds { result == @arena.memory[at..at + count] }

  @check_range(at, count)
  @arena.memory[at..at + count]
}

pub inline fn Region.write_bytes(edit self, at: Int, bytes: [u8]) fails Refusal {
  claim never panics
  claim terminates
  claim succeeds == (old self).fits(at, bytes.size)
  claim if fails refusal { @refuses_range(at, bytes.size, refusal) }
  claim if succeeds { @is_overwritten(old self, at, bytes) } else { identical(self, old self) }

  @check_range(at, bytes.size)
  @arena.memory[at..at + bytes.size].copy_from(bytes)
  proof writing_in_a_block(@allocator, @arena, old @arena, at, bytes.size)
}

// The two ranges may overlap, as in C's memmove.
pub inline fn Region.copy_bytes(edit self, to: Int, from: Int, count: Int) fails Refusal {
  claim never panics
  claim terminates
  claim succeeds == ((old self).fits(to, count) and (old self).fits(from, count))
  claim if fails refusal {
    @refuses_range(to, count, refusal) or @refuses_range(from, count, refusal)
  }

  claim if succeeds {
    @is_overwritten(old self, to, old @arena.memory[from..from + count])
  } else {
    identical(self, old self)
  }

  @check_range(to, count)
  @check_range(from, count)
  byte_ranges.move(edit @arena.memory, to, from, count)
  proof writing_in_a_block(@allocator, @arena, old @arena, to, count)
}

pub inline fn Region.fill_bytes(edit self, at: Int, byte: u8, count: Int) fails Refusal {
  claim never panics
  claim terminates
  claim succeeds == (old self).fits(at, count)
  claim if fails refusal { @refuses_range(at, count, refusal) }
  claim if succeeds {
    @differs_only_in(old self, at, count) and every i in at..at + count { @arena.memory[i] == byte }
  } else {
    identical(self, old self)
  }

  @check_range(at, count)
  byte_ranges.fill(edit @arena.memory[at..at + count], byte)
  proof writing_in_a_block(@allocator, @arena, old @arena, at, count)
}

inline fn Region.check_range(self, at: Int, count: Int) fails Refusal {
  block = @bounds(at) else fail :no_block(at)
  if not 0 <= count <= block.end() - at { fail :out_of_bounds(at, count) }
}

// Whether these bytes all lie in one live block.
spec fn Region.fits(self, at: Int, count: Int) -> Bool {
  @bounds(at) is some(block)
    and count >= 0
    and block.start <= at
    and at + count <= block.start + block.length
}

// Whether the refusal truly says what's wrong with these bytes.
spec fn Region.refuses_range(self, at: Int, count: Int, refusal: Refusal) -> Bool {
  match refusal {
    :no_block(offset) => offset == at and @bounds(at) is none
    :out_of_bounds(offset, distance) =>
      offset == at and distance == count and @bounds(at) is not none and not @fits(at, count)
    else => false
  }
}

spec fn Region.is_overwritten(self, before: Region, at: Int, bytes: [u8]) -> Bool {
  @differs_only_in(before, at, bytes.size)
    and every i, byte in bytes { @arena.memory[at + i] == byte }
}

// Whether nothing has changed but these bytes, and every offset resolves as it did.
spec fn Region.differs_only_in(self, before: Region, at: Int, count: Int) -> Bool {
  identical(@allocator, before.allocator)
    and @arena.differs_only_in(before.arena, at, count)
    and every other: Int { @bounds(other) == before.bounds(other) }
}
