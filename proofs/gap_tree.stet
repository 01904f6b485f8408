// Why the tree of free zones tells the truth about its leaves.

part of free_zones

spec fn is_tree(nodes: [Gaps], leaf_count: Int) -> Bool {
  is_doubling(leaf_count)
    and nodes.size == 2 * leaf_count
    and (every n in leaf_count..2 * leaf_count {
      nodes[n] == leaf(true) or nodes[n] == leaf(false)
    })
    and every n in 1..leaf_count { is_joined(nodes, leaf_count, n) }
}

spec fn is_joined(nodes: [Gaps], leaf_count: Int, node: Int) -> Bool {
  require 1 <= node < leaf_count, nodes.size == 2 * leaf_count

  (gaps, left, right) = (nodes[node], nodes[2 * node], nodes[2 * node + 1])
  half = width_of(leaf_count, 2 * node)
  gaps.at_start == (if left.at_start == half { half + right.at_start } else { left.at_start })
    and gaps.at_end == (if right.at_end == half { half + left.at_end } else { right.at_end })
}

spec fn has_short_gaps(nodes: [Gaps], leaf_count: Int) -> Bool {
  every n in 1..nodes.size {
    max(nodes[n].at_start, nodes[n].at_end) <= width_of(leaf_count, n)
  }
}

spec fn is_free_leaf(nodes: [Gaps], leaf_count: Int, zone: Int) -> Bool {
  opaque
  0 <= zone < leaf_count
    and leaf_count + zone < nodes.size
    and nodes[leaf_count + zone].at_start > 0
}

// Whether this is a power of two.
spec fn is_doubling(n: Int) -> Bool {
  claim if result { n >= 1 }

  n == 1 or (n > 1 and n % 2 == 0 and is_doubling(n / 2))
}

proof fn shifting_doubles(bits: Int) {
  require 0 <= bits <= 64
  claim is_doubling(1 << bits)

  if bits > 0 { shifting_doubles(bits - 1) }
}

proof fn doublings_are_apart(a: Int, b: Int) {
  require is_doubling(a), is_doubling(b), a < b
  claim 2 * a <= b

  if a > 1 { doublings_are_apart(a / 2, b / 2) }
}

// The number of zones under a node.
spec fn width_of(leaf_count: Int, node: Int) -> Int {
  decreases max(leaf_count - node, 0)
  claim result >= 1

  if 1 <= node < leaf_count { 2 * width_of(leaf_count, 2 * node) } else { 1 }
}

// The first zone under a node.
spec fn start_of(leaf_count: Int, node: Int) -> Int {
  decreases max(leaf_count - node, 0)

  if 1 <= node < leaf_count { start_of(leaf_count, 2 * node) } else { node - leaf_count }
}

spec fn spans(leaf_count: Int, node: Int, zone: Int, width: Int) -> Bool {
  1 <= node < 2 * leaf_count
    and start_of(leaf_count, node) == zone
    and width_of(leaf_count, node) == width
}

// The next node starts where this one ends, unless this is the last of its level.
proof fn neighbors(leaf_count: Int, node: Int) {
  require is_doubling(leaf_count), 1 <= node < 2 * leaf_count
  decreases max(leaf_count - node, 0)

  spec end = start_of(leaf_count, node) + width_of(leaf_count, node)
  claim if is_doubling(node + 1) {
    end == leaf_count
  } else {
    spans(leaf_count, node + 1, end, width_of(leaf_count, node))
  }

  if node < leaf_count {
    neighbors(leaf_count, 2 * node)
    neighbors(leaf_count, 2 * node + 1)
  } else {
    if is_doubling(node + 1) { doublings_are_apart(leaf_count, node + 1) }
  }
}

proof fn halves(leaf_count: Int, node: Int, zone: Int, width: Int) {
  require is_doubling(leaf_count), spans(leaf_count, node, zone, width), node < leaf_count
  claim width % 2 == 0 and spans(leaf_count, 2 * node, zone, width / 2)
  claim spans(leaf_count, 2 * node + 1, zone + width / 2, width / 2)

  neighbors(leaf_count, 2 * node)
}

// What a node's two numbers mean, if it's over the zones in first..end.
spec fn FreeZones.has_gaps(self, gaps: Gaps, first: Int, end: Int) -> Bool {
  max(gaps.at_start, gaps.at_end) <= end - first
    and @has_row(first, first + gaps.at_start)
    and (first + gaps.at_start == end or not @has(first + gaps.at_start))
    and @has_row(end - gaps.at_end, end)
    and (end - gaps.at_end == first or not @has(end - gaps.at_end - 1))
}

proof fn gaps_are_true(tree: FreeZones, node: Int, zone: Int, width: Int) {
  require spans(tree.leaf_count, node, zone, width)
  decreases width
  claim node < tree.nodes.size and tree.has_gaps(tree.nodes[node], zone, zone + width)

  if node < tree.leaf_count {
    middle = zone + width / 2
    halves(tree.leaf_count, node, zone, width)
    gaps_are_true(tree, 2 * node, zone, width / 2)
    gaps_are_true(tree, 2 * node + 1, middle, width / 2)
  }
}

// Whether there's a length for just the nodes that are wider than the alignment.
spec fn LongestRows.covers(self, leaf_count: Int) -> Bool {
  @zone_alignment.is_power_of_two() and @lengths.size == leaf_count / @zone_alignment <= leaf_count
}

spec fn LongestRows.agrees_with(self, nodes: [Gaps]) -> Bool {
  every n in 1..@lengths.size { @is_joined(nodes, n) }
}

spec fn LongestRows.is_joined(self, nodes: [Gaps], node: Int) -> Bool {
  (left, right) = (2 * node, 2 * node + 1)
  if not 1 <= node < @lengths.size or right >= nodes.size { return false }

  across = @aligned_part(nodes[left].at_end) + nodes[right].at_start
  @lengths[node] == max(max(@length_of(nodes, left), @length_of(nodes, right)), across)
}

spec fn LongestRows.length_of(self, nodes: [Gaps], node: Int) -> Int {
  @lengths.get(node) else nodes.get(node)?.at_start else 0
}

spec fn LongestRows.aligned_part(self, length: Int) -> Int {
  if @zone_alignment > 0 { length - length % @zone_alignment } else { 0 }
}

// Whether no aligned row of this many free zones starts in first..end.
spec fn FreeZones.starts_no_row(
  self,
  first: Int,
  end: Int,
  count: Int,
  zone_alignment: Int,
) -> Bool {
  zone_alignment > 0 and every start in first..end {
    start % zone_alignment != 0 or not @has_row(start, start + count)
  }
}

// A node's number, times its width, is the number of its first leaf.
proof fn about_a_node(leaf_count: Int, node: Int) {
  require is_doubling(leaf_count), 1 <= node < 2 * leaf_count
  decreases max(leaf_count - node, 0)

  spec (zone, width) = (start_of(leaf_count, node), width_of(leaf_count, node))
  claim is_doubling(width) and node * width == leaf_count + zone
  claim 0 <= zone and zone + width <= leaf_count

  if node < leaf_count {
    halves(leaf_count, node, zone, width)
    about_a_node(leaf_count, 2 * node)
    about_a_node(leaf_count, 2 * node + 1)
  }
}

// A node has a length if it's wider than the alignment, and then its halves are aligned too.
proof fn wide_nodes_are_covered(rows: LongestRows, leaf_count: Int, node: Int) {
  require is_doubling(leaf_count), rows.covers(leaf_count), 1 <= node < 2 * leaf_count

  spec (width, zone_alignment) = (width_of(leaf_count, node), rows.zone_alignment)
  claim (node < rows.lengths.size) == (width > zone_alignment)
  claim if width > zone_alignment { width / 2 % zone_alignment == 0 }

  about_a_node(leaf_count, node)
  shifting_doubles(zone_alignment.trailing_zeros())
  quotient_bound(leaf_count, zone_alignment, node + 1)
  if width > zone_alignment { doublings_are_apart(zone_alignment, width) }
}

// Only an aligned part of the gap that ends at `middle` can be in an aligned row.
proof fn crossing(tree: FreeZones, rows: LongestRows, gaps: Gaps, zone: Int, middle: Int) {
  spec (zone_alignment, first) = (rows.zone_alignment, middle - rows.aligned_part(gaps.at_end))

  require zone_alignment.is_power_of_two(), zone >= 0, middle % zone_alignment == 0
  require tree.has_gaps(gaps, zone, middle)

  claim zone <= first <= middle and first % zone_alignment == 0 and tree.has_row(first, middle)
  claim every start in zone..first { start % zone_alignment != 0 or start < middle - gaps.at_end }
}

// No aligned row under a node is longer than its length says.
proof fn longest_is_true(
  tree: FreeZones,
  rows: LongestRows,
  node: Int,
  zone: Int,
  width: Int,
  count: Int,
) {
  require rows.covers(tree.leaf_count), rows.agrees_with(tree.nodes)
  require spans(tree.leaf_count, node, zone, width), zone >= 0, zone % rows.zone_alignment == 0
  decreases width
  claim rows.length_of(tree.nodes, node) <= width
  claim if rows.length_of(tree.nodes, node) < count {
    tree.starts_no_row(zone, zone + width - count + 1, count, rows.zone_alignment)
  }

  wide_nodes_are_covered(rows, tree.leaf_count, node)
  if width > rows.zone_alignment {
    middle = zone + width / 2
    halves(tree.leaf_count, node, zone, width)

    // A row crosses the middle, in the gaps that meet there, or else it's in one half.
    gaps_are_true(tree, 2 * node, zone, width / 2)
    gaps_are_true(tree, 2 * node + 1, middle, width / 2)
    crossing(tree, rows, tree.nodes[2 * node], zone, middle)
    longest_is_true(tree, rows, 2 * node, zone, width / 2, count)
    longest_is_true(tree, rows, 2 * node + 1, middle, width / 2, count)
  } else {
    gaps_are_true(tree, node, zone, width)
  }
}

// A search that doesn't go into a node's left half passes no row.
proof fn descending(
  tree: FreeZones,
  rows: LongestRows,
  node: Int,
  zone: Int,
  width: Int,
  count: Int,
) {
  require rows.covers(tree.leaf_count), rows.agrees_with(tree.nodes), width > rows.zone_alignment
  require spans(tree.leaf_count, node, zone, width), zone >= 0, zone % rows.zone_alignment == 0

  spec (left, right, middle) = (2 * node, 2 * node + 1, zone + width / 2)
  claim spans(tree.leaf_count, left, zone, width / 2)
    and spans(tree.leaf_count, right, middle, width / 2)
  claim rows.is_joined(tree.nodes, node) and middle % rows.zone_alignment == 0
  claim if rows.length_of(tree.nodes, left) < count <= rows.length_of(tree.nodes, node) {
    first = middle - rows.aligned_part(tree.nodes[left].at_end)
    if first + count <= middle + tree.nodes[right].at_start {
      first % rows.zone_alignment == 0
        and tree.has_row(first, first + count)
        and tree.starts_no_row(zone, first, count, rows.zone_alignment)
    } else {
      tree.starts_no_row(zone, middle, count, rows.zone_alignment)
    }
  }

  wide_nodes_are_covered(rows, tree.leaf_count, node)
  halves(tree.leaf_count, node, zone, width)
  gaps_are_true(tree, right, middle, width / 2)
  crossing(tree, rows, tree.nodes[left], zone, middle)
  longest_is_true(tree, rows, left, zone, width / 2, count)
  longest_is_true(tree, rows, right, middle, width / 2, count)
}
