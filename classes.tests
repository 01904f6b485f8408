import ./plain

expect plain.classes_up_to(320) == [16, 32, 48, 64, 80, 96, 112, 128, 160, 192, 224, 256, 320]
expect class_for(0, 1) == 16
expect class_for(33, 1) == 48
expect class_for(33, 32) == 64
expect class_for(130, 64) == 192
expect class_for(1, 1 << 62) == zone_size
expect class_for(1_000_000, 1) == 31 * zone_size
expect class_for(max_size, 1) == max_size

test "a request at the edge of a class gets the smallest one, at every alignment" {
  for size in plain.classes_up_to(1 << 20) {
    for length in size - 1..=size + 1 {
      for bits in 0..=20 {
        expect class_for(length, 1 << bits) == plain.smallest_class(length, 1 << bits)
      }
    }
  }
}

test "any request gets the smallest class" (length: u32, bits: u8) {
  alignment = 1 << (Int(bits) % 63)
  expect class_for(length >> 10, alignment) == plain.smallest_class(length >> 10, alignment)
}

test "the first and last bytes of every slot give its number" {
  for size in plain.classes_up_to(max_shared_size) {
    for slot in 0..max_shared_run / size {
      expect slot_number(slot * size, reciprocal_of(size)) == slot
      expect slot_number(slot * size + size - 1, reciprocal_of(size)) == slot
    }
  }
}

test "each shared class has its own number, and a run that its reciprocal covers" {
  for number, size in plain.classes_up_to(max_shared_size) {
    expect number_of(size) == number and number < shared_count
    expect size <= usual_run_zones(size) * zone_size <= max_shared_run
  }
}
