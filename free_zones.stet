// Keeps track of which zones are free, and finds the first row of them that's long enough.
//
// It's a complete binary tree over the zones, so a search takes logarithmic time however many gaps
// it has to pass, at any alignment, and neighboring gaps join by themselves. Every length and
// alignment here is a number of zones.

part proofs/gap_tree

// The lengths of the rows of free zones at the two ends of one node.
data Gaps { at_start: Size, at_end: Size }

// For each node that's wider than the alignment, the length of the longest row of free zones under
// it that starts at a multiple of the alignment.
data LongestRows { zone_alignment: Size, lengths: List<Size> }

// Node 1 is the root, node n has children 2n and 2n + 1, and zone z is node leaf_count + z.
pub type FreeZones {
  nodes: List<Gaps>,

  // Each of these slows every change a little, so an alignment only gets one when it's first used.
  longest: List<LongestRows> = [],
  pub readonly leaf_count: Size,
}
  claim is_tree(@nodes, @leaf_count) and has_short_gaps(@nodes, @leaf_count)
  claim every rows in @longest { rows.covers(@leaf_count) and rows.agrees_with(@nodes) }

// Whether this zone is free.
pub spec fn FreeZones.has(self, zone: Int) -> Bool { is_free_leaf(@nodes, @leaf_count, zone) }

// Whether the zones in first..end are all free.
pub spec fn FreeZones.has_row(self, first: Int, end: Int) -> Bool {
  every zone in first..end { @has(zone) }
}

// Whether they would be, if those in freed..freed_end were free too.
pub spec fn FreeZones.has_row_with(self, first: Int, end: Int, freed: Int, freed_end: Int) -> Bool {
  every zone in first..end { @has(zone) or freed <= zone < freed_end }
}

// At first, the zones in first..end are free.
pub fn FreeZones.new(first: Size, end: Size) -> FreeZones {
  require first <= end
  claim result.leaf_count >= end
  claim every zone: Int { result.has(zone) == (first <= zone < end) }

  leaf_count = 1 << max(end - 1, 0).bit_width()
  proof shifting_doubles(max(end - 1, 0).bit_width())
  var zones = FreeZones { nodes: List.filled(2 * leaf_count, leaf(false)), leaf_count }
  zones.mark(first, end - first, is_free: true)
  zones
}

// Takes the first row of this many free zones that starts at a multiple of the alignment, and
// returns where it starts.
pub fn FreeZones.acquire(edit self, count: Size, zone_alignment: Int) -> Size? {
  require count > 0
  proved require zone_alignment.is_power_of_two(), zone_alignment <= 1 << 48
  claim never panics
  claim if result is some(first) {
    first % zone_alignment == 0 and (old self).has_row(first, first + count) and every zone: Int {
      @has(zone) == ((old self).has(zone) and not first <= zone < first + count)
    }
  } else {
    every zone: Int { @has(zone) == (old self).has(zone) }
  }

  // No row is passed over.
  claim every other: Size {
    if other % zone_alignment == 0 and (old self).has_row(other, other + count) {
      result is some(first) and first <= other
    }
  }

  first = try @find(count, zone_alignment)
  @mark(first, count, is_free: false)
  first
}

// Returns where the row that `acquire` would take starts, and leaves it free.
pub fn FreeZones.find(edit self, count: Size, zone_alignment: Int) -> Size? {
  proved require count > 0, zone_alignment.is_power_of_two(), zone_alignment <= 1 << 48
  claim never panics
  claim every zone: Int { @has(zone) == (old self).has(zone) }
  claim if result is some(first) {
    first % zone_alignment == 0 and @has_row(first, first + count)
  }

  claim every other: Size {
    if other % zone_alignment == 0 and (old self).has_row(other, other + count) {
      result is some(first) and first <= other
    }
  }

  index = @longest.find_where(rows => rows.zone_alignment == zone_alignment) else @longest.size
  if index == @longest.size {
    @longest.push(LongestRows.new(@nodes, @leaf_count, zone_alignment))
  }

  @first_row(@longest[index], count)
}

// Takes this very row if all of it is free, and returns whether it did.
pub fn FreeZones.acquire_at(edit self, first: Size, count: Size) -> Bool {
  proved require count > 0
  claim never panics
  claim result == (old self).has_row(first, first + count)
  claim every zone: Int {
    @has(zone) == ((old self).has(zone) and not (result and first <= zone < first + count))
  }

  if first + count > @leaf_count { return false }
  for zone in first..first + count {
    if @nodes[@leaf_count + zone] == leaf(false) { return false }
  }

  @mark(first, count, is_free: false)
  true
}

// Gives up a row for another, which is found as `acquire` finds one and may overlap it. If there's
// none, the old row stays taken.
pub fn FreeZones.exchange(
  edit self,
  old_first: Size,
  old_count: Size,
  count: Size,
  zone_alignment: Int,
) -> Size? {
  spec old_end = old_first + old_count
  proved require count > 0, zone_alignment.is_power_of_two(), zone_alignment <= 1 << 48
  proved require old_end <= @leaf_count, every zone in old_first..old_end { not @has(zone) }
  claim never panics
  claim if result is some(first) {
    first % zone_alignment == 0
      and (old self).has_row_with(first, first + count, old_first, old_end)
      and every zone: Int {
        @has(zone)
          == (((old self).has(zone) or old_first <= zone < old_end)
            and not first <= zone < first + count)
      }
  } else {
    every zone: Int { @has(zone) == (old self).has(zone) }
  }

  claim every other: Size {
    if other % zone_alignment == 0
        and (old self).has_row_with(other, other + count, old_first, old_end) {
      result is not none
    }
  }

  @release(old_first, old_count)
  first = @acquire(count, zone_alignment)
  if first is none { @mark(old_first, old_count, is_free: false) }
  first
}

pub fn FreeZones.release(edit self, first: Size, count: Size) {
  proved require first + count <= @leaf_count
  claim every zone: Int {
    @has(zone) == ((old self).has(zone) or first <= zone < first + count)
  }

  @mark(first, count, is_free: true)
}

// Descends from the root. The first row under a node is in its left half, or crosses its middle, or
// is in its right half.
fn FreeZones.first_row(self, rows: LongestRows, count: Size) -> Size? {
  proved require count > 0, rows.covers(@leaf_count), rows.agrees_with(@nodes)
  claim never panics
  claim if result is some(first) {
    first % rows.zone_alignment == 0 and @has_row(first, first + count)
  }

  claim @starts_no_row(0, result else @leaf_count, count, rows.zone_alignment)

  proof about_a_node(@leaf_count, 1)
  proof longest_is_true(self, rows, 1, 0, @leaf_count, count)
  if rows.under(@nodes, 1) < count { return none }

  var node = 1, zone = 0, width = @leaf_count
  while width > rows.zone_alignment {
    invariant spans(@leaf_count, node, zone, width) and zone % rows.zone_alignment == 0
    invariant rows.under(@nodes, node) >= count

    // This is why the row that's found is the first.
    invariant @starts_no_row(0, zone, count, rows.zone_alignment)

    proof descending(self, rows, node, zone, width, count)
    (left, right) = (2 * node, 2 * node + 1)
    width /= 2
    if rows.under(@nodes, left) >= count {
      node = left
    } else if rows.at_end(@nodes[left]) + @nodes[right].at_start >= count {
      return zone + width - rows.at_end(@nodes[left])
    } else {
      (node, zone) = (right, zone + width)
    }
  }

  proof wide_nodes_are_covered(rows, @leaf_count, node)
  proof gaps_are_true(self, node, zone, width)
  zone
}

fn FreeZones.mark(edit self, first: Size, count: Size, is_free: Bool) {
  proved require first + count <= @leaf_count
  claim never panics
  claim every zone: Int {
    @has(zone) == if first <= zone < first + count { is_free } else { (old self).has(zone) }
  }

  if count == 0 { return }

  var low = @leaf_count + first, high = low + count - 1, child_width = 1
  @nodes[low..=high].fill(leaf(is_free))
  spec marked = @nodes
  spec var level = @leaf_count
  while low > 1 {
    invariant level * child_width == @leaf_count and has_short_gaps(@nodes, @leaf_count)
    invariant is_doubling(level) and level <= low <= high < 2 * level <= 2 * @leaf_count
    invariant every n in level..2 * level { width_of(@leaf_count, n) == child_width }
    invariant every n in @leaf_count..2 * @leaf_count { @nodes[n] == marked[n] }
    invariant every n in 1..@leaf_count {
      low / 2 <= n <= high / 2 or is_joined(@nodes, @leaf_count, n)
    }

    invariant every rows in @longest {
      rows.covers(@leaf_count) and every n in 1..rows.lengths.size {
        low / 2 <= n <= high / 2 or rows.is_joined(@nodes, n)
      }
    }

    (low, high) = (low / 2, high / 2)
    for node in low..high + 1 {
      invariant has_short_gaps(@nodes, @leaf_count)
      invariant every n in @leaf_count..2 * @leaf_count { @nodes[n] == marked[n] }
      invariant every n in 1..@leaf_count {
        low / 2 <= n <= high / 2 or node <= n <= high or is_joined(@nodes, @leaf_count, n)
      }

      invariant every rows in @longest {
        rows.covers(@leaf_count) and every n in 1..rows.lengths.size {
          low / 2 <= n <= high / 2 or node <= n <= high or rows.is_joined(@nodes, n)
        }
      }

      @nodes[node] = join(@nodes[2 * node], @nodes[2 * node + 1], child_width)
      prove @nodes[2 * node].at_end + @nodes[2 * node + 1].at_start <= 2 * @leaf_count
      for index, edit rows in @longest {
        invariant every i, each in @longest {
          each.covers(@leaf_count) and every n in 1..each.lengths.size {
            low / 2 <= n <= high / 2
              or node < n <= high
              or (n == node and i >= index)
              or each.is_joined(@nodes, n)
          }
        }

        rows.update(@nodes, node)
      }
    }

    child_width *= 2
    spec level = level / 2
  }
}

fn leaf(is_free: Bool) -> Gaps {
  length = Int(is_free)
  Gaps { at_start: length, at_end: length }
}

// Each of the two sides is this many zones wide.
fn join(left: Gaps, right: Gaps, width: Size) -> Gaps {
  Gaps {
    at_start: if left.at_start == width { width + right.at_start } else { left.at_start },
    at_end: if right.at_end == width { width + left.at_end } else { right.at_end },
  }
}

fn LongestRows.new(nodes: [Gaps], leaf_count: Size, zone_alignment: Size) -> LongestRows {
  proved require is_tree(nodes, leaf_count), has_short_gaps(nodes, leaf_count)
  proved require zone_alignment.is_power_of_two()
  claim never panics
  claim result.zone_alignment == zone_alignment
    and result.covers(leaf_count)
    and result.agrees_with(nodes)

  var rows = LongestRows { zone_alignment, lengths: List.filled(leaf_count / zone_alignment, 0) }
  for node in reverse 1..rows.lengths.size {
    // A node's halves have higher numbers, so they're done before it.
    invariant every n in node..rows.lengths.size { rows.is_joined(nodes, n) }

    proof about_a_node(leaf_count, 2 * node)
    proof about_a_node(leaf_count, 2 * node + 1)
    rows.update(nodes, node)
  }

  rows
}

fn LongestRows.update(edit self, nodes: [Gaps], node: Int) {
  proved require @zone_alignment.is_power_of_two(), node >= 1
  claim @zone_alignment == old @zone_alignment and @lengths.size == old @lengths.size
  claim every n in 1..@lengths.size {
    if n == node or (n != node / 2 and (old self).is_joined(nodes, n)) { @is_joined(nodes, n) }
  }

  if node >= @lengths.size { return }

  (left, right) = (2 * node, 2 * node + 1)
  across = @at_end(nodes[left]) + nodes[right].at_start
  @lengths[node] = max(max(@under(nodes, left), @under(nodes, right)), across)
}

// In a node that's no wider than the alignment, a row can only start at the first zone.
fn LongestRows.under(self, nodes: [Gaps], node: Int) -> Size {
  if node < @lengths.size { @lengths[node] } else { nodes[node].at_start }
}

// The longest aligned row at the end of a node that's at least as wide as the alignment.
fn LongestRows.at_end(self, gaps: Gaps) -> Int { gaps.at_end & ~(@zone_alignment - 1) }
