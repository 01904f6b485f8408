// Makes every call, with arguments that could be anything, in a program that forbids all panics.
// `stet prove` proves it here, and slow/no_panics.sh as a program that has added the package.

must not panic

import lowfat { Block, Region }

fn number(position: Int) -> Int { Env.args().get(position)?.to_int() else 0 }

fn show(block: Block) { Console.print("{block.start} to {block.end()}") }

fn main() {
  claim never panics

  size = Size.of(number(0)) else return
  (at, other, count, alignment) = (number(1), number(2), number(3), number(4))

  var region = Region.new(size)
  _ = region.allocate(count, alignment)
  if region.bounds(at) is some(block) { show(block) }
  _ = region.step(at, count)
  _ = region.read_bytes(at, count)
  region.write_bytes(at, "egret")
  region.copy_bytes(at, other, count)
  region.fill_bytes(at, 1, count)
  region.write_string(at, "heron")
  _ = region.read_string(at)
  _ = region.string_length(at)
  region.copy_string(at, other)
  region.append_string(at, other)
  _ = region.compare_strings(at, other)
  _ = region.resize(at, count, alignment)
  _ = region.cut_bytes(at, count, alignment)
  region.free(at) catch refusal { Console.print("{refusal}") }
}
