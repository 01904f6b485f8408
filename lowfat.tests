import ./plain

test "each class's entries fit in their home, where a lookup can read two bytes from the last" {
  for size in plain.classes_up_to(classes.max_shared_size) {
    if size < smallest_at_home {
      expect classes.usual_run_zones(size) == 1
      expect slot_count_of(size, 1) * size + strip_size(size) + 1 <= zone_size
    } else {
      expect strip_size(size) <= home_size
    }
  }
}

test "runs that come and go use the same packed strips again" {
  var region = Region.new(1 << 20)
  for _ in 0..5 {
    for start in List.filled_by(100, _ => region.allocate(1024)) { region.free(start) }
    expect region.arena.packed.used_end - region.arena.packed.start == 4 * strip_size(1024)
  }
}

test "blocks keep their bytes as a region moves to huge pages, and back for a large alignment" {
  var region = Region.new(17 << 20)
  name = region.allocate(6)
  region.write_string(name, "heron")
  expect region.arena.growth.stage == :early and region.bounds(16 << 20) is none

  buffer = region.allocate(5 << 20)
  last = region.step(buffer, (5 << 20) - 6)
  region.copy_string(to: last, from: name)
  expect region.arena.growth.stage == :huge_pages and region.arena.memory.size < 6 << 20

  expect region.allocate(1, 16 << 20) == 16 << 20 and region.arena.growth.stage == :spread_out
  expect region.read_string(name) == "heron" and region.read_string(last) == "heron"
}

test "a block keeps its bytes when resizing it moves the region's memory" {
  var region = Region.new(24 << 20)
  start = region.allocate(4 << 20)
  region.fill_bytes(start, 9, 4 << 20)

  // It stays, or moves over itself, or skips most of the region.
  (length, alignment) = each((21 << 20, 1), (21 << 20, 1 << 20), (4 << 20, 16 << 20))
  resized = region.resize(start, length, alignment)
  expect resized == max(start, alignment)
  expect region.arena.growth.stage == if alignment < 16 << 20 { :huge_pages } else { :spread_out }
  expect region.read_bytes(resized, 4 << 20) == List.filled(4 << 20, u8(9))
}

test "a copy of a region can move to huge pages too" {
  var region = Region.new(17 << 20)
  name = region.allocate(6)
  region.write_string(name, "heron")
  var other = copy region
  expect other.allocate(5 << 20) == region.allocate(5 << 20)
  expect other.arena.growth.stage == :huge_pages and other.read_string(name) == "heron"
}

test "a block keeps its bytes when cutting it moves the region's memory" {
  var region = Region.new(24 << 20)
  start = region.allocate(4 << 20)
  region.write_string(start, "heron and")
  region.write_string(start + (4 << 20) - 6, "egret")
  expect region.arena.growth.stage == :early

  // Either alignment puts it past the zones that the region has reached.
  alignment = each(4 << 20, 16 << 20)
  moved = region.cut_bytes(start + 6, 1 << 20, alignment)
  expect moved % alignment == 0 and region.arena.zones.size > max_early_zones(768)
  expect region.read_string(moved) == "heron "
    and region.read_string(moved + (3 << 20) - 6) == "egret"
}

test "a small region's memory keeps pace with its blocks, which keep their bytes" {
  var region = Region.new(each(1 << 20, 6 << 20)), starts = List<Int>()
  loop {
    start = region.allocate(zone_size) catch :out_of_memory { break }
    region.write_string(start, "at {start}")
    starts.push(start)
    expect region.arena.memory.size <= (start + zone_size) * 5 / 4
  }

  for start in starts { expect region.read_string(start) == "at {start}" }
}
