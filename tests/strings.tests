import lowfat { Region }
import ./helpers { block_of, zone }

fn string_of(edit region: Region, text: [u8], room: Int) -> Int {
  start = region.allocate(room)
  region.write_string(start, text)
  start
}

test "a string reads back from any of its bytes" {
  var region = Region.new(1 << 20)
  start = string_of(edit region, "heron", 6)
  expect region.read_string(start) == "heron" and region.read_string(start + 2) == "ron"
  expect region.string_length(start) == 5 and region.string_length(start + 5) == 0
}

test "a zero beyond the block's end doesn't end a string" {
  var region = Region.new(1 << 20)
  start = block_of(edit region, "x".repeat(each(0, 15, 16)))
  other = string_of(edit region, "", 16)

  expect region.string_length(start) fails :unterminated(_)
  expect region.copy_string(to: other, from: start) fails :unterminated(_)
  expect region.append_string(to: start, from: other) fails :unterminated(_)
  expect region.compare_strings(other, start) fails :unterminated(_)
}

test "a string needs room for its zero, or nothing is written" {
  var region = Region.new(1 << 20)
  start = string_of(edit region, "ab", 5)
  five = string_of(edit region, "12345", 6)

  expect region.write_string(start, "12345") fails :out_of_bounds(_, 6)
  expect region.copy_string(to: start, from: five) fails :out_of_bounds(_, 6)
  expect region.append_string(to: start, from: five + 2) fails :out_of_bounds(_, 4)
  expect region.read_bytes(start, 5) == ['a', 'b', 0, 0, 0]

  region.append_string(to: start, from: five + 3)
  expect region.read_string(start) == "ab45"
  region.copy_string(to: start, from: five + 1)
  expect region.read_string(start) == "2345"
}

test "text with a zero in it is refused" {
  var region = Region.new(1 << 20)
  start = string_of(edit region, "old", 9)
  expect region.write_string(start, ['a', 0, 'b']) fails :zero_in_text(1)
  expect region.read_string(start) == "old"
}

test "a string can be appended to itself" {
  var region = Region.new(1 << 20)
  start = string_of(edit region, "abc", 7)
  region.append_string(start, start)
  expect region.read_string(start) == "abcabc"
}

test "a string can be copied over itself, in either direction" {
  var region = Region.new(1 << 20)
  start = string_of(edit region, "heron", 12)
  region.copy_string(to: start + 2, from: start)
  expect region.read_string(start) == "heheron"
  region.copy_string(to: start, from: start + 4)
  expect region.read_bytes(start, 12) == "ron\0ron\0\0\0\0\0"
}

test "strings compare by their unsigned bytes, up to the zero" {
  var region = Region.new(1 << 20)
  starts = ["", "a", "ab", "b", "é"].map(text => string_of(edit region, text, 4))
  for i, left in starts {
    for j, right in starts { expect region.compare_strings(left, right) == (i - j).sign() }
  }

  expect region.compare_strings(starts[1], block_of(edit region, ['a', 0, 'z'])) == 0
}

test "strings of any length work up to the region's last byte" {
  var region = Region.new(2 * zone)
  start = region.allocate(zone)
  for length in 1..300 {
    text = List.filled_by(length, i => u8(1 + i % 255))
    at = start + zone - length - 1
    region.write_string(at, text)
    region.copy_string(to: start, from: at)
    expect region.read_string(at) == text and region.compare_strings(start, at) == 0

    region.append_string(to: start, from: at)
    expect region.read_string(start) == text + text
    expect region.compare_strings(start, at) == 1 and region.compare_strings(at, start) == -1
  }
}
