// A guest list, kept as a language's runtime might keep it. Each guest is a block with two plain
// offsets, for the name and for the next guest, and no length is stored anywhere.

import lowfat { Region }

const name_field = 0
const next_field = 8
const guest_size = 16

// No block starts at 0, so it can end the list.
const null = 0

fn load_offset(region: Region, object: Int, field: Int) -> Int {
  Int(region.read_bytes(region.step(object, field), 8).load_le64(0))
}

fn store_offset(edit region: Region, object: Int, field: Int, offset: Size) {
  region.write_bytes(region.step(object, field), u64(offset).le_bytes())
}

fn add_guest(edit region: Region, name: Str, next: Size) -> Size {
  string = region.allocate(name.size + 1)
  region.write_string(string, name)

  guest = region.allocate(guest_size)
  store_offset(edit region, guest, name_field, string)
  store_offset(edit region, guest, next_field, next)
  guest
}

fn main() {
  var region = Region.new(1 << 20), first: Size = null
  for name in ["Bo", "Maximilian", "Ada"] { first = add_guest(edit region, name, first) }

  // A badge has room for a greeting and a short name.
  badge = region.allocate(12)
  var guest: Int = first
  while guest != null {
    name = load_offset(region, guest, name_field)
    region.write_string(badge, "Hi, ")
    region.append_string(to: badge, from: name) catch refusal {
      Console.print("refused: {refusal}")
    }

    Console.print("[{region.read_string(badge).utf8_lossy()}]")
    guest = load_offset(region, guest, next_field)
  }

  inside = region.step(badge, 7)
  Console.print("offset {inside} is in {region.bounds(inside) else panic("the badge is live")}")

  region.free(badge)
  _ = region.read_string(inside) catch refusal { return Console.print("refused: {refusal}") }
}
