test "neighboring gaps join" {
  var zones = FreeZones.new(1, 7)
  expect [1, 2, 3].map(_ => zones.acquire(2, 1)) == [1, 3, 5]
  zones.release(1, 2)
  zones.release(5, 2)
  expect zones.acquire(3, 1) is none
  zones.release(3, 2)
  expect zones.acquire(6, 1) == 1
}

test "an aligned row leaves the zones before it free" {
  var zones = FreeZones.new(1, 16)
  expect zones.acquire(2, 8) == 8
  expect zones.acquire(1, 8) is none
  expect zones.acquire(1, 1 << 47) is none
  expect zones.acquire(7, 1) == 1
}

test "a gap that's long enough is passed over if it's too short from its aligned zone" {
  var zones = FreeZones.new(0, 32)
  expect zones.acquire(32, 64) == 0
  zones.release(1, 5)
  zones.release(11, 6)
  expect zones.acquire(6, 4) is none
  expect zones.acquire(5, 4) == 12
  expect zones.acquire(4, 2) == 2
}

test "a given row is only taken if all of it is free" {
  var zones = FreeZones.new(1, 8)
  expect zones.acquire_at(3, 2)
  expect not zones.acquire_at(1, 3) and not zones.acquire_at(4, 2) and not zones.acquire_at(5, 4)
  expect zones.acquire(3, 1) == 5 and zones.acquire(2, 1) == 1
}

test "a row is only given up if there's another to take" {
  var zones = FreeZones.new(1, 8)
  expect zones.acquire_at(3, 2) and zones.acquire_at(6, 1)
  expect zones.exchange(3, 2, count: 6, zone_alignment: 1) is none and not zones.acquire_at(4, 1)
  expect zones.exchange(3, 2, count: 3, zone_alignment: 2) == 2 and zones.acquire_at(5, 1)
}

test "with no zones, there's nothing to take" {
  end = each(0..3)
  var zones = FreeZones.new(end, end)
  expect zones.acquire(1, 1) is none
}

type Count = Int where 1 <= it <= 12
type AlignmentBits = Int where 0 <= it <= 4
type Step = acquire(Count, AlignmentBits) | release(u8)

fn plain_first_row(is_free: [Bool], count: Int, zone_alignment: Int) -> Int? {
  for first in 0..=is_free.size - count {
    if first % zone_alignment == 0 and is_free[first..first + count].all(free => free) {
      return first
    }
  }

  none
}

test "the tree finds the same rows as a search of every zone" (size: u8, steps: List<Step>) {
  var zones = FreeZones.new(0, size), is_free = List.filled(size, true), rows = List<(Int, Int)>()
  for step in steps {
    match step {
      :acquire(count, bits) => {
        expected = plain_first_row(is_free, count, 1 << bits)
        expect zones.acquire(count, 1 << bits) == expected
        first = expected else continue
        is_free[first..first + count].fill(false)
        rows.push((first, count))
      }
      :release(pick) => if not rows.is_empty() {
        (first, count) = rows.swap_remove(Int(pick) % rows.size)
        zones.release(first, count)
        is_free[first..first + count].fill(true)
      }
    }
  }
}
