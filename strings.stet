// Strings as C has them, which end at a zero byte. The search for that byte stops at the block's
// end, and a string that doesn't fit is refused and never cut short.

part of lowfat

// Counts the bytes before the string's zero.
pub simd fn Region.string_length(self, at: Int) -> Size fails Refusal {
  claim never panics
  claim terminates
  claim succeeds == @has_string(at)
  claim if fails refusal { @refuses_string(at, refusal) }
  claim if succeeds { @is_string(at, result) }

  block = @bounds(at) else fail :no_block(at)
  byte_ranges.find_zero(@arena.memory, at, block.end()) else fail :unterminated(at)
}

// Lends the bytes before the string's zero.
pub fn Region.read_string(self, at: Int) -> [u8] fails Refusal {
  claim never panics
  claim terminates
  claim succeeds == @has_string(at)
  claim if fails refusal { @refuses_string(at, refusal) }
  claim if succeeds {
    @is_string(at, result.size) and result == @arena.memory[at..at + result.size]
  }

  @arena.memory[at..at + @string_length(at)]
}

// Writes the text, and then a zero. The text can't have one, or it would read back shorter.
pub simd fn Region.write_string(edit self, at: Int, text: [u8]) fails Refusal {
  claim never panics
  claim terminates
  claim succeeds == ((old self).fits(at, text.size + 1) and not text.has(0))
  claim if fails refusal {
    @refuses_range(at, text.size + 1, refusal)
      or (refusal is :zero_in_text(position) and text.get(position) == 0)
  }

  claim if succeeds { @is_overwritten(old self, at, text + [0]) } else { identical(self, old self) }

  @check_range(at, text.size + 1)
  if not byte_ranges.copy_short_text(edit @arena.memory[at..at + text.size], text) {
    if text.find(0) is some(position) { fail :zero_in_text(position) }
    @arena.memory[at..at + text.size].copy_from(text)
  }

  @arena.memory[at + text.size] = 0
  proof writing_in_a_block(@allocator, @arena, old @arena, at, text.size + 1)
}

// Copies a string with its zero, as C's strcpy does. The two may overlap.
pub simd fn Region.copy_string(edit self, to: Int, from: Int) fails Refusal {
  claim never panics
  claim terminates
  claim if fails { identical(self, old self) }
  claim if not (old self).has_string(from) { fails refusal and @refuses_string(from, refusal) }
  claim every length: Size {
    if (old self).is_string(from, length) {
      succeeds == (old self).fits(to, length + 1)
        and if succeeds {
          @is_overwritten(old self, to, old @arena.memory[from..from + length + 1])
        } else {
          fails refusal and @refuses_range(to, length + 1, refusal)
        }
    }
  }

  count = @string_length(from) + 1
  @check_range(to, count)
  byte_ranges.move(edit @arena.memory, to, from, count)
  proof writing_in_a_block(@allocator, @arena, old @arena, to, count)
}

// Adds a string to the end of another, as C's strcat does. The two may be the same.
pub fn Region.append_string(edit self, to: Int, from: Int) fails Refusal {
  claim never panics
  claim terminates
  claim if fails { identical(self, old self) }
  claim if not ((old self).has_string(to) and (old self).has_string(from)) {
    fails refusal and (@refuses_string(to, refusal) or @refuses_string(from, refusal))
  }

  claim every kept: Size {
    every added: Size {
      if (old self).is_string(to, kept) and (old self).is_string(from, added) {
        succeeds == (old self).fits(to + kept, added + 1)
          and if succeeds {
            @is_overwritten(old self, to + kept, old @arena.memory[from..from + added + 1])
          } else {
            fails refusal and @refuses_range(to + kept, added + 1, refusal)
          }
      }
    }
  }

  // The first string's zero is inside its block, so the copy is checked against that block.
  @copy_string(to + @string_length(to), from)
}

// Returns -1 if the left string sorts first, 1 if the right one does, and 0 if they're equal. Bytes
// are compared as unsigned numbers.
pub simd fn Region.compare_strings(self, left: Int, right: Int) -> Int fails Refusal {
  claim never panics
  claim terminates
  claim succeeds == (@has_string(left) and @has_string(right))
  claim if fails refusal {
    @refuses_string(left, refusal) or @refuses_string(right, refusal)
  }

  claim every left_length: Size {
    every right_length: Size {
      if succeeds and @is_string(left, left_length) and @is_string(right, right_length) {
        result == order_of(
          @arena.memory[left..left + left_length],
          @arena.memory[right..right + right_length],
        )
      }
    }
  }

  // If one string begins the other, the bytes that are compared include the shorter one's zero.
  (left_size, right_size) = (@string_length(left), @string_length(right))
  same = byte_ranges.count_same(@arena.memory, left, right, min(left_size, right_size))
  proof first_difference_decides(
    @arena.memory[left..left + left_size],
    @arena.memory[right..right + right_size],
    same,
  )

  (first, second) = (@arena.memory[left + same], @arena.memory[right + same])
  Int(first > second) - Int(first < second)
}

spec fn order_of(left: [u8], right: [u8]) -> Int {
  opaque
  if left < right { -1 } else if left == right { 0 } else { 1 }
}

proof fn first_difference_decides(left: [u8], right: [u8], same: Int) {
  require 0 <= same <= min(left.size, right.size), every i in 0..same { left[i] == right[i] }
  require same == min(left.size, right.size) or left[same] != right[same]
  claim order_of(left, right)
    == if same == min(left.size, right.size) {
      (left.size - right.size).sign()
    } else if left[same] < right[same] {
      -1
    } else {
      1
    }
}

// Whether there's a zero between this offset and the end of its block.
spec fn Region.has_string(self, at: Int) -> Bool {
  @bounds(at) is some(block)
    and any i in at..block.start + block.length { @arena.memory.get(i) == 0 }
}

spec fn Region.is_string(self, at: Int, length: Int) -> Bool {
  @fits(at, length + 1)
    and @arena.memory.get(at + length) == 0
    and every i in at..at + length { @arena.memory.get(i) != 0 }
}

// Whether the refusal truly says why there's no string here.
spec fn Region.refuses_string(self, at: Int, refusal: Refusal) -> Bool {
  match refusal {
    :no_block(offset) => offset == at and @bounds(at) is none
    :unterminated(offset) => offset == at and @bounds(at) is not none and not @has_string(at)
    else => false
  }
}
