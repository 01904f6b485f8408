// Why the tree of free zones tells the truth about its leaves.

part of free_zones

spec fn is_tree(nodes: [Gaps], leaf_count: Int) -> Bool {
  is_doubling(leaf_count)
    and nodes.size == 2 * leaf_count
    and (every n in leaf_count..2 * leaf_count {
      nodes[n] == leaf(true) or nodes[n] == leaf(false)
    })
    and every n in 1..leaf_count { is_joined(nodes, leaf_count, n) }
}

spec fn is_joined(nodes: [Gaps], leaf_count: Int, node: Int) -> Bool {
  require 1 <= node < leaf_count, nodes.size == 2 * leaf_count

  (gaps, left, right) = (nodes[node], nodes[2 * node], nodes[2 * node + 1])
  half = width_of(leaf_count, 2 * node)
  gaps.at_start == (if left.at_start == half { half + right.at_start } else { left.at_start })
    and gaps.at_end == (if right.at_end == half { half + left.at_end } else { right.at_end })
    and gaps.longest == max(max(left.longest, right.longest), left.at_end + right.at_start)
}

spec fn has_short_gaps(nodes: [Gaps], leaf_count: Int) -> Bool {
  every n in 1..nodes.size {
    max(nodes[n].at_start, nodes[n].at_end) <= width_of(leaf_count, n)
  }
}

spec fn is_free_leaf(nodes: [Gaps], leaf_count: Int, zone: Int) -> Bool {
  opaque
  0 <= zone < leaf_count and leaf_count + zone < nodes.size and nodes[leaf_count + zone].longest > 0
}

// Whether this is a power of two.
spec fn is_doubling(n: Int) -> Bool {
  claim if result { n >= 1 }

  n == 1 or (n > 1 and n % 2 == 0 and is_doubling(n / 2))
}

proof fn shifting_doubles(bits: Int) {
  require 0 <= bits <= 64
  claim is_doubling(1 << bits)

  if bits > 0 { shifting_doubles(bits - 1) }
}

proof fn doublings_are_apart(a: Int, b: Int) {
  require is_doubling(a), is_doubling(b), a < b
  claim 2 * a <= b

  if a > 1 { doublings_are_apart(a / 2, b / 2) }
}

// The number of zones under a node.
spec fn width_of(leaf_count: Int, node: Int) -> Int {
  decreases max(leaf_count - node, 0)
  claim result >= 1

  if 1 <= node < leaf_count { 2 * width_of(leaf_count, 2 * node) } else { 1 }
}

// The first zone under a node.
spec fn start_of(leaf_count: Int, node: Int) -> Int {
  decreases max(leaf_count - node, 0)

  if 1 <= node < leaf_count { start_of(leaf_count, 2 * node) } else { node - leaf_count }
}

spec fn spans(leaf_count: Int, node: Int, zone: Int, width: Int) -> Bool {
  1 <= node < 2 * leaf_count
    and start_of(leaf_count, node) == zone
    and width_of(leaf_count, node) == width
}

// The next node starts where this one ends, unless this is the last of its level.
proof fn neighbors(leaf_count: Int, node: Int) {
  require is_doubling(leaf_count), 1 <= node < 2 * leaf_count
  decreases max(leaf_count - node, 0)

  spec end = start_of(leaf_count, node) + width_of(leaf_count, node)
  claim if is_doubling(node + 1) {
    end == leaf_count
  } else {
    spans(leaf_count, node + 1, end, width_of(leaf_count, node))
  }

  if node < leaf_count {
    neighbors(leaf_count, 2 * node)
    neighbors(leaf_count, 2 * node + 1)
  } else {
    if is_doubling(node + 1) { doublings_are_apart(leaf_count, node + 1) }
  }
}

proof fn halves(leaf_count: Int, node: Int, zone: Int, width: Int) {
  require is_doubling(leaf_count), spans(leaf_count, node, zone, width), node < leaf_count
  claim width % 2 == 0 and spans(leaf_count, 2 * node, zone, width / 2)
  claim spans(leaf_count, 2 * node + 1, zone + width / 2, width / 2)

  neighbors(leaf_count, 2 * node)
}

// What a node's three numbers mean, if it's over the zones in first..end.
spec fn FreeZones.has_gaps(self, gaps: Gaps, first: Int, end: Int) -> Bool {
  gaps.at_start <= gaps.longest <= end - first
    and gaps.at_end <= gaps.longest
    and @has_row(first, first + gaps.at_start)
    and (first + gaps.at_start == end or not @has(first + gaps.at_start))
    and @has_row(end - gaps.at_end, end)
    and (end - gaps.at_end == first or not @has(end - gaps.at_end - 1))
    and @has_no_row(first, end, gaps.longest + 1)
}

// Whether no row of this many free zones lies in first..end.
spec fn FreeZones.has_no_row(self, first: Int, end: Int, count: Int) -> Bool {
  opaque
  every start in first..end - count + 1 { not @has_row(start, start + count) }
}

proof fn gaps_are_true(tree: FreeZones, node: Int, zone: Int, width: Int) {
  require spans(tree.leaf_count, node, zone, width)
  decreases width
  claim node < tree.nodes.size and tree.has_gaps(tree.nodes[node], zone, zone + width)

  if node < tree.leaf_count {
    middle = zone + width / 2
    halves(tree.leaf_count, node, zone, width)
    gaps_are_true(tree, 2 * node, zone, width / 2)
    gaps_are_true(tree, 2 * node + 1, middle, width / 2)
  }
}

// A search has passed no row on its way to this zone, and free_before free zones lead up to it.
spec fn FreeZones.is_searched(self, from: Int, zone: Int, count: Int, free_before: Int) -> Bool {
  from <= zone - free_before
    and @has_row(zone - free_before, zone)
    and (zone - free_before == from or not @has(zone - free_before - 1))
    and @has_no_row(from, zone, count)
}

proof fn passing_a_node(
  tree: FreeZones,
  gaps: Gaps,
  from: Int,
  zone: Int,
  width: Int,
  count: Int,
  free_before: Int,
) {
  require tree.is_searched(from, zone, count, free_before), tree.has_gaps(gaps, zone, zone + width)
  require free_before >= 0, free_before + gaps.at_start < count, gaps.longest < count

  spec free_after = if gaps.at_end == width { free_before + width } else { gaps.at_end }
  claim free_after < count and tree.is_searched(from, zone + width, count, free_after)
}
