import ./plain

test "each class's entries fit in their home, where a lookup can read four bytes from the last" {
  for size in plain.classes_up_to(classes.max_shared_size) {
    if size < smallest_at_home {
      expect classes.usual_run_zones(size) == 1
      expect slot_count_of(size, 1) * size + row_size(size) + 3 <= zone_size
    } else {
      expect row_size(size) <= home_size
    }
  }
}

test "runs that come and go use the same packed rows again" {
  var region = Region.new(1 << 20)
  for _ in 0..5 {
    for start in List.filled_by(100, _ => region.allocate(1024)) { region.free(start) }
    expect region.packed.used_end - region.packed.start == 4 * row_size(1024)
  }
}
