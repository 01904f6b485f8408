// Keeps track of which zones are free, and finds the first row of them that's long enough.
//
// It's a complete binary tree over the zones, so a search takes logarithmic time however many gaps
// it has to pass, and neighboring gaps join by themselves.

part proofs/gap_tree

// The lengths of the rows of free zones under one node.
data Gaps { at_start: Size, at_end: Size, longest: Size }

// Node 1 is the root, node n has children 2n and 2n + 1, and zone z is node leaf_count + z.
pub type FreeZones { nodes: List<Gaps>, pub readonly leaf_count: Size }
  claim is_tree(@nodes, @leaf_count) and has_short_gaps(@nodes, @leaf_count)

// Whether this zone is free.
pub spec fn FreeZones.has(self, zone: Int) -> Bool { is_free_leaf(@nodes, @leaf_count, zone) }

// Whether the zones in first..end are all free.
pub spec fn FreeZones.has_row(self, first: Int, end: Int) -> Bool {
  every zone in first..end { @has(zone) }
}

// At first, the zones in first..end are free.
pub fn FreeZones.new(first: Size, end: Size) -> FreeZones {
  require first <= end
  claim result.leaf_count >= end
  claim every zone: Int { result.has(zone) == (first <= zone < end) }

  leaf_count = 1 << max(end - 1, 0).bit_width()
  proof shifting_doubles(max(end - 1, 0).bit_width())
  var zones = FreeZones { nodes: List.filled(2 * leaf_count, leaf(false)), leaf_count }
  zones.mark(first, end - first, is_free: true)
  zones
}

// Takes the first row of this many free zones that starts at a multiple of the alignment, and
// returns where it starts.
pub fn FreeZones.acquire(edit self, count: Size, alignment: Int) -> Size? {
  require count > 0, alignment > 0
  proved require alignment <= 1 << 48
  claim never panics
  claim if result is some(first) {
    first % alignment == 0 and (old self).has_row(first, first + count) and every zone: Int {
      @has(zone) == ((old self).has(zone) and not first <= zone < first + count)
    }
  } else {
    identical(self, old self)
  }

  // No row is passed over.
  claim every other: Size {
    if other % alignment == 0 and (old self).has_row(other, other + count) {
      result is some(first) and first <= other
    }
  }

  var first = try @first_row(0, count)
  while first % alignment != 0 {
    invariant every other in 0..first {
      other % alignment != 0 or not @has_row(other, other + count)
    }

    first = try @first_row(first.round_up(alignment), count)
  }

  @mark(first, count, is_free: false)
  first
}

pub fn FreeZones.release(edit self, first: Size, count: Size) {
  proved require first + count <= @leaf_count
  claim every zone: Int {
    @has(zone) == ((old self).has(zone) or first <= zone < first + count)
  }

  @mark(first, count, is_free: true)
}

// Walks to the right, over the largest nodes that it can, and descends into one that has the row.
fn FreeZones.first_row(self, from: Size, count: Size) -> Size? {
  proved require count > 0
  claim never panics
  claim if result is some(first) { from <= first and @has_row(first, first + count) }
  claim every other: Size {
    if from <= other and @has_row(other, other + count) { result is some(first) and first <= other }
  }

  var node = @leaf_count + from, width = 1, zone = from, free_before = 0
  while zone < @leaf_count {
    invariant from <= zone and 0 <= free_before < count
    invariant node >= 1 and width >= 1 and node * width == @leaf_count + zone
    invariant zone >= @leaf_count or spans(@leaf_count, node, zone, width)

    // This is why the row that's found is the first.
    invariant @is_searched(from, zone, count, free_before)

    gaps = @nodes[node]
    proof gaps_are_true(self, node, zone, width)
    if free_before + gaps.at_start >= count { return zone - free_before }

    if gaps.longest >= count {
      proof halves(@leaf_count, node, zone, width)
      (node, width) = (node * 2, width / 2)
      continue
    }

    proof passing_a_node(self, gaps, from, zone, width, count, free_before)
    proof neighbors(@leaf_count, node)
    free_before = if gaps.at_end == width { free_before + width } else { gaps.at_end }
    zone += width
    node += 1
    while node % 2 == 0 {
      invariant node >= 1 and width >= 1 and node * width == @leaf_count + zone
      invariant zone >= @leaf_count or spans(@leaf_count, node, zone, width)

      (node, width) = (node / 2, width * 2)
    }
  }

  none
}

fn FreeZones.mark(edit self, first: Size, count: Size, is_free: Bool) {
  proved require first + count <= @leaf_count
  claim never panics
  claim every zone: Int {
    @has(zone) == if first <= zone < first + count { is_free } else { (old self).has(zone) }
  }

  if count == 0 { return }

  var low = @leaf_count + first, high = low + count - 1, child_width = 1
  @nodes[low..=high].fill(leaf(is_free))
  spec marked = @nodes
  spec var level = @leaf_count
  while low > 1 {
    invariant level * child_width == @leaf_count and has_short_gaps(@nodes, @leaf_count)
    invariant is_doubling(level) and level <= low <= high < 2 * level <= 2 * @leaf_count
    invariant every n in level..2 * level { width_of(@leaf_count, n) == child_width }
    invariant every n in @leaf_count..2 * @leaf_count { @nodes[n] == marked[n] }
    invariant every n in 1..@leaf_count {
      low / 2 <= n <= high / 2 or is_joined(@nodes, @leaf_count, n)
    }

    (low, high) = (low / 2, high / 2)
    for node in low..high + 1 {
      invariant has_short_gaps(@nodes, @leaf_count)
      invariant every n in @leaf_count..2 * @leaf_count { @nodes[n] == marked[n] }
      invariant every n in 1..@leaf_count {
        low / 2 <= n <= high / 2 or node <= n <= high or is_joined(@nodes, @leaf_count, n)
      }

      @nodes[node] = join(@nodes[2 * node], @nodes[2 * node + 1], child_width)
    }

    child_width *= 2
    spec level = level / 2
  }
}

fn leaf(is_free: Bool) -> Gaps {
  length = Int(is_free)
  Gaps { at_start: length, at_end: length, longest: length }
}

// Each of the two sides is this many zones wide.
fn join(left: Gaps, right: Gaps, width: Size) -> Gaps {
  Gaps {
    at_start: if left.at_start == width { width + right.at_start } else { left.at_start },
    at_end: if right.at_end == width { width + left.at_end } else { right.at_end },
    longest: max(max(left.longest, right.longest), left.at_end + right.at_start),
  }
}
