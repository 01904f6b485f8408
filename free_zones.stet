// Keeps track of which zones are free, and finds the first row of them that's long enough.
//
// It's a complete binary tree over the zones, so a search takes logarithmic time however many gaps
// it has to pass, and neighboring gaps join by themselves.

// The lengths of the rows of free zones under one node.
data Gaps { at_start: Size, at_end: Size, longest: Size }

// Node 1 is the root, node n has children 2n and 2n + 1, and zone z is node leaf_count + z.
pub type FreeZones { nodes: List<Gaps>, leaf_count: Size }

// At first, the zones in first..end are free.
pub fn FreeZones.new(first: Size, end: Size) -> FreeZones {
  require first <= end

  leaf_count = 1 << max(end - 1, 0).bit_width()
  var zones = FreeZones { nodes: List.filled(2 * leaf_count, leaf(false)), leaf_count }
  zones.mark(first, end - first, is_free: true)
  zones
}

// Takes the first row of this many free zones that starts at a multiple of the alignment, and
// returns where it starts.
pub fn FreeZones.acquire(edit self, count: Size, alignment: Int) -> Size? {
  require count > 0, alignment > 0

  var first = try @first_row(0, count)
  while first % alignment != 0 { first = try @first_row(first.round_up(alignment), count) }

  @mark(first, count, is_free: false)
  first
}

pub fn FreeZones.release(edit self, first: Size, count: Size) { @mark(first, count, is_free: true) }

// Walks to the right, over the largest nodes that it can, and descends into one that has the row.
fn FreeZones.first_row(self, from: Size, count: Size) -> Size? {
  var node = @leaf_count + from, width = 1, zone = from, free_before = 0
  while zone < @leaf_count {
    gaps = @nodes[node]
    if free_before + gaps.at_start >= count { return zone - free_before }

    if gaps.longest >= count {
      (node, width) = (node * 2, width / 2)
      continue
    }

    free_before = if gaps.at_end == width { free_before + width } else { gaps.at_end }
    zone += width
    node += 1
    while node % 2 == 0 { (node, width) = (node / 2, width * 2) }
  }

  none
}

fn FreeZones.mark(edit self, first: Size, count: Size, is_free: Bool) {
  if count == 0 { return }

  var low = @leaf_count + first, high = low + count - 1, child_width = 1
  @nodes[low..=high].fill(leaf(is_free))
  while low > 1 {
    (low, high) = (low / 2, high / 2)
    for node in low..=high {
      @nodes[node] = join(@nodes[2 * node], @nodes[2 * node + 1], child_width)
    }

    child_width *= 2
  }
}

fn leaf(is_free: Bool) -> Gaps {
  length = Int(is_free)
  Gaps { at_start: length, at_end: length, longest: length }
}

// Each of the two sides is this many zones wide.
fn join(left: Gaps, right: Gaps, width: Size) -> Gaps {
  Gaps {
    at_start: if left.at_start == width { width + right.at_start } else { left.at_start },
    at_end: if right.at_end == width { width + left.at_end } else { right.at_end },
    longest: max(max(left.longest, right.longest), left.at_end + right.at_start),
  }
}
