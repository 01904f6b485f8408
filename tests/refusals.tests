import lowfat { Refusal, Region }
import ./helpers { block_of }

fn refusal_of(call: fn() fails Refusal) -> Text {
  call() catch refusal { return "{refusal}" }
  "it wasn't refused"
}

test "each refusal's text says what was wrong" {
  var region = Region.new(1 << 20)
  expect block_of(edit region, "abc") == 32_768

  expect refusal_of(() => { _ = region.allocate(1 << 20) })
    == "the region has no room for the block"
  expect refusal_of(() => { _ = region.allocate(-1) }) == "a block can't be -1 bytes long"
  expect refusal_of(() => { _ = region.allocate(1, 3) }) == "the alignment 3 isn't a power of two"
  expect refusal_of(() => region.free(0)) == "offset 0 isn't in a live block"
  expect refusal_of(() => region.free(32_769)) == "offset 32769 isn't the start of its block"
  expect refusal_of(() => { _ = region.read_bytes(32_768, 4) })
    == "going 4 bytes from offset 32768 would leave its block"
  expect refusal_of(() => { _ = region.string_length(32_768) })
    == "the string at offset 32768 has no zero before its block ends"
  expect refusal_of(() => region.write_string(32_768, "a\0")) == "byte 1 of the text is a zero"
}
