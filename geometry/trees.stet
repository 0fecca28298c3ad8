// A tree of moving boxes around an outline's edges. A leaf is four edges in a row, and any other
// node has a group of eight children, which are tested all at once.

must only panic explicitly

part proofs/trees

import ./bounds { Bounds, Rectangle }
import ./motions { Corner, Gap, fits }

pub const leaf_size = 4
pub const group_size = 8

// The last group of a level is filled up with empty boxes.
pub type Group = [Bounds; group_size]

// A node is the index-th at its height, and a leaf's height is 0. The groups of each height are
// kept together, lowest first, and `below` is where those of this node's children begin.
pub data Node { height: Height, index: Size, below: Size }

pub type Count = Size where it > 0

type Height = Int where 0 <= it <= 19

// The corners of a leaf's edges, which end with the next leaf's first.
pub type Leaf = [Corner]

pub fn leaf_count(edges: Size) -> Size { (edges + leaf_size - 1) / leaf_size }

// How many groups hold the nodes at a height.
fn group_count(edges: Count, height: Height) -> Size {
  claim result == node_count(edges, height + 1)

  ((edges - 1) >> (5 + 3 * height)) + 1
}

// The root is a leaf if there's only one, and then there are no groups.
pub fn root_of(edges: Count, groups: [Group]) -> Node {
  Node { height: (edges - 1).bit_width() / 3, index: 0, below: max(groups.size - 1, 0) }
}

pub inline fn Node.children(self, groups: [Group]) -> read Group {
  proved require @below + @index < groups.size

  groups[@below + @index]
}

pub inline fn Node.child(self, slot: Size, edges: Count) -> Node {
  require @height > 0
  proved require @is_in(edges), group_size * @index + slot < node_count(edges, @height - 1)
  claim result.is_in(edges)
    and result.height == @height - 1
    and result.index == group_size * @index + slot

  below = if @height > 1 { @below - group_count(edges, @height - 2) } else { 0 }
  Node { height: @height - 1, index: group_size * @index + slot, below }
}

pub inline fn leaf_of(chain: [Corner], index: Size) -> Leaf {
  proved require leaf_size * (index + 1) < chain.size

  chain[leaf_size * index..leaf_size * (index + 1) + 1]
}

// The two ends of one of a leaf's edges.
pub inline fn edge_of(leaf: Leaf, slot: Size) -> [Corner] {
  proved require slot + 1 < leaf.size

  leaf[slot..slot + 2]
}

pub inline fn bounds_of_leaf(leaf: Leaf) -> Bounds {
  require leaf.size == leaf_size + 1
  claim every k in 0..leaf_size + 1 { result.has(leaf[k].motion()) }
  claim every box: Rectangle {
    if every k in 0..leaf_size + 1 { box.has(leaf[k].motion().from) } { box.includes(result.from) }
  }

  claim every gap: Gap {
    if every k in 0..leaf_size + 1 { fits(leaf[k].motion(), gap) } { result.fits(gap) }
  }

  var least = leaf[0], greatest = leaf[0]
  for corner in leaf[1..leaf_size + 1] {
    for k in 0..4 {
      least.at[k] = min(least.at[k], corner.at[k])
      greatest.at[k] = max(greatest.at[k], corner.at[k])
    }
  }

  Bounds.spanning(least, greatest)
}

inline fn bounds_of_group(group: Group) -> Bounds {
  var bounds = group[0]
  for k in 1..group_size { bounds = bounds.union(group[k]) }
  bounds
}

// Returns the groups, and the root's box.
pub simd fn tree_of(chain: [Corner], edges: Count) -> (List<Group>, Bounds) {
  require edges > leaf_size
  proved require fills_leaves(chain, edges)
  claim is_tree(chain, result.0, edges) and result.1 == node_box(chain, edges, height_of(edges), 0)

  height = root_of(edges, []).height
  var total = 0
  for level in 0..height {
    invariant total == level_start(edges, level)

    total += group_count(edges, level)
  }

  var groups = List.filled(total, [Bounds.empty(); group_size])
  proof levels_rise(edges, 1, height)
  for leaf in 0..leaf_count(edges) {
    invariant groups.size == total and is_filled_to(chain, groups, edges, leaf)

    proof {
      stores_node(chain, edges, 0, leaf / group_size, leaf % group_size)
      unfold node_box(chain, edges, 0, leaf)
    }

    groups[leaf / group_size][leaf % group_size] = bounds_of_leaf(leaf_of(chain, leaf))
  }

  proof finishes_level(chain, groups, edges, 0)
  var below = 0
  for level in 1..height {
    invariant groups.size == total and below == level_start(edges, level - 1)

    // The levels below this one are finished.
    invariant is_filled_to(chain, groups, edges, group_size * level_start(edges, level))

    count = group_count(edges, level - 1)
    proof levels_rise(edges, level + 1, height)
    for node in 0..count {
      spec filled = group_size * (below + count) + node

      invariant groups.size == total and is_filled_to(chain, groups, edges, filled)

      proof {
        unites_group(chain, groups, edges, filled, level, node)
        stores_node(chain, edges, level, node / group_size, node % group_size)
      }

      bounds = bounds_of_group(groups[below + node])
      groups[below + count + node / group_size][node % group_size] = bounds
    }

    proof finishes_level(chain, groups, edges, level)
    below += count
  }

  proof {
    unites_group(chain, groups, edges, group_size * total, height, 0)
  }

  root = bounds_of_group(groups[below])
  (groups, root)
}

// A part of the box that no leaf ever enters. It's large if the edges keep to the box's rim.
pub fn clearing_in(box: Rectangle, groups: [Group], edges: Count) -> Rectangle {
  claim clears_groups(result, groups, node_count(edges, 1))

  var clearing = box
  for group in groups.first_items(group_count(edges, 0)) {
    for slot, leaf in group {
      invariant every k in 0..slot { not clearing.shares_a_point(group[k].sweep()) }

      clearing = clearing.clear_of(leaf.sweep())
    }
  }

  clearing
}

// Whether a box is clear of all those in the first few groups, for the whole move.
pub spec fn clears_groups(clearing: Rectangle, groups: [Group], count: Int) -> Bool {
  every at in 0..min(count, groups.size) {
    every slot in 0..group_size { not clearing.shares_a_point(groups[at][slot].sweep()) }
  }
}

// The box around the edges from start up to end.
pub inline fn bounds_of_edges(
  chain: [Corner],
  groups: [Group],
  edges: Count,
  start: Size,
  end: Size,
) -> Bounds {
  proved require is_tree(chain, groups, edges), start <= end <= edges
  claim every k in start..end + 1 { result.has(chain[k].motion()) }

  var bounds = Bounds.of(chain[end])
  if end - start < 4 * leaf_size {
    for done, corner in chain[start..end] {
      invariant bounds.has(chain[end].motion())
      invariant every k in start..start + done { bounds.has(chain[k].motion()) }

      bounds = bounds.union(Bounds.of(corner))
    }

    return bounds
  }

  // A leaf's worth at each end covers the edges that don't fill a leaf.
  bounds = bounds_of_leaf(chain[start..start + leaf_size + 1])
    .union(bounds_of_leaf(chain[end - leaf_size..end + 1]))

  // At each height, this takes the nodes that don't fill a group, and leaves the rest to the next.
  var low = leaf_count(start), high = end / leaf_size, below: Size = 0
  proof holds_ends(chain, start, end)
  for height in 0..root_of(edges, groups).height {
    invariant below == level_start(edges, height) and 0 <= low <= high <= node_count(edges, height)

    // All that's left to take in is beneath the nodes from low up to high.
    invariant holds_all_but(bounds, chain, start, end, height, low, high)

    inner_low = min(low.round_up(group_size), high)
    inner_high = max(high - high % group_size, inner_low)
    spec before = bounds
    prove every node in low..high { is_stored(chain, groups, edges, height, node) } by {
      finds_node(chain, groups, edges, height, node / group_size, node % group_size)
    }

    for node in low..inner_low {
      invariant bounds.includes(before) and includes_nodes(bounds, chain, edges, height, low, node)

      bounds = bounds.union(node_at(groups, below, node))
    }

    for node in inner_high..high {
      invariant includes_nodes(bounds, chain, edges, height, inner_high, node)

      bounds = bounds.union(node_at(groups, below, node))
    }

    proof narrows(
      before,
      bounds,
      chain,
      edges,
      start,
      end,
      height,
      (low, inner_low, inner_high, high),
    )
    if inner_low == inner_high { return bounds }

    (low, high) = (inner_low / group_size, inner_high / group_size)
    below += group_count(edges, height)
  }

  proof root_holds_all(chain, groups, edges)
  bounds.union(bounds_of_group(groups[groups.size - 1]))
}

inline fn node_at(groups: [Group], below: Size, node: Size) -> Bounds {
  groups[below + node / group_size][node % group_size]
}
