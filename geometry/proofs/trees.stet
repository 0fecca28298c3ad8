// What a tree has to hold, and proofs that its nodes are where the code looks for them.

part of trees

// Which of the nodes at a height has an edge beneath it.
pub spec fn ancestor(edge: Int, height: Int) -> Int {
  decreases max(height, 0)
  claim if edge >= 0 { 0 <= result <= edge / leaf_size }

  if height <= 0 { edge / leaf_size } else { ancestor(edge, height - 1) / group_size }
}

pub spec fn first_edge(height: Int, index: Int) -> Int {
  decreases max(height, 0)
  claim if index >= 0 { result >= 0 }

  if height <= 0 { leaf_size * index } else { first_edge(height - 1, group_size * index) }
}

pub spec fn node_count(edges: Count, height: Int) -> Int { ancestor(edges - 1, height) + 1 }

// Where the groups that hold the nodes at a height begin.
spec fn level_start(edges: Count, height: Int) -> Int {
  decreases max(height, 0)
  claim result >= 0

  if height <= 0 { 0 } else { level_start(edges, height - 1) + node_count(edges, height) }
}

pub spec fn height_of(edges: Count) -> Height { (edges - 1).bit_width() / 3 }

pub spec fn fills_leaves(chain: [Corner], edges: Count) -> Bool {
  chain.size == leaf_size * node_count(edges, 0) + 1
}

// The box that a node should have.
pub spec fn node_box(chain: [Corner], edges: Count, height: Int, index: Int) -> Bounds {
  opaque

  decreases max(height, 0)

  if not (fills_leaves(chain, edges) and 0 <= index < node_count(edges, height)) {
    return Bounds.empty()
  }

  if height <= 0 {
    return bounds_of_leaf(chain[leaf_size * index..leaf_size * index + 5])
  }

  first = group_size * index
  node_box(chain, edges, height - 1, first)
    .union(node_box(chain, edges, height - 1, first + 1))
    .union(node_box(chain, edges, height - 1, first + 2))
    .union(node_box(chain, edges, height - 1, first + 3))
    .union(node_box(chain, edges, height - 1, first + 4))
    .union(node_box(chain, edges, height - 1, first + 5))
    .union(node_box(chain, edges, height - 1, first + 6))
    .union(node_box(chain, edges, height - 1, first + 7))
}

// The box that should be in a slot of a group, counting groups from the first at a height.
spec fn stored_box(chain: [Corner], edges: Count, height: Int, group: Int, slot: Int) -> Bounds {
  opaque

  decreases max(group, 0)

  count = node_count(edges, height + 1)
  if group < count {
    return node_box(chain, edges, height, group_size * group + slot)
  }

  stored_box(chain, edges, height + 1, group - count, slot)
}

// Whether the boxes are right up to a position, and empty from there on.
spec fn is_filled_to(chain: [Corner], groups: [Group], edges: Count, filled: Int) -> Bool {
  every at in 0..groups.size {
    every slot in 0..group_size {
      groups[at][slot]
        == if group_size * at + slot < filled {
          stored_box(chain, edges, 0, at, slot)
        } else {
          Bounds.empty()
        }
    }
  }
}

pub spec fn is_tree(chain: [Corner], groups: [Group], edges: Count) -> Bool {
  opaque

  fills_leaves(chain, edges)
    and groups.size == level_start(edges, height_of(edges))
    and is_filled_to(chain, groups, edges, group_size * groups.size)
}

pub spec fn Node.is_in(self, edges: Count) -> Bool {
  @height <= height_of(edges)
    and @index < node_count(edges, @height)
    and @below == level_start(edges, @height - 1)
}

pub proof fn root_is_alone(edges: Count) {
  claim node_count(edges, height_of(edges)) == 1
  claim (height_of(edges) == 0) == (edges <= leaf_size)
}

pub proof fn ancestor_by_edges(edge: Int, height: Int, index: Int) {
  require edge >= 0, height >= 0
  decreases height

  claim (ancestor(edge, height) >= index) == (edge >= first_edge(height, index))

  if height > 0 { ancestor_by_edges(edge, height - 1, group_size * index) }
}

pub proof fn ancestor_is_real(edge: Int, edges: Count, height: Int) {
  require 0 <= edge < edges, height >= 0
  decreases height

  claim ancestor(edge, height) < node_count(edges, height)

  if height > 0 { ancestor_is_real(edge, edges, height - 1) }
}

proof fn levels_rise(edges: Count, low: Int, high: Int) {
  require 0 <= low <= high
  decreases high

  claim level_start(edges, low) <= level_start(edges, high)

  if low < high { levels_rise(edges, low, high - 1) }
}

proof fn skips_levels(chain: [Corner], edges: Count, height: Int, group: Int, slot: Int) {
  require height >= 0, group >= 0
  decreases height

  claim stored_box(chain, edges, 0, level_start(edges, height) + group, slot)
    == stored_box(chain, edges, height, group, slot)

  if height > 0 {
    skips_levels(chain, edges, height - 1, node_count(edges, height) + group, slot)
  }
}

proof fn stores_node(chain: [Corner], edges: Count, height: Int, group: Int, slot: Int) {
  spec index = group_size * group + slot

  require height >= 0, 0 <= group < node_count(edges, height + 1)

  claim stored_box(chain, edges, 0, level_start(edges, height) + group, slot)
    == node_box(chain, edges, height, index)
  claim if index >= node_count(edges, height) {
    node_box(chain, edges, height, index) == Bounds.empty()
  }

  skips_levels(chain, edges, height, group, slot)
}

// Whether a group holds the boxes of a node's children.
pub spec fn Node.has_children(self, group: Group, chain: [Corner], edges: Count) -> Bool {
  every slot in 0..group_size {
    group[slot] == node_box(chain, edges, @height - 1, group_size * @index + slot)
  }
}

proof fn unites_group(
  chain: [Corner],
  groups: [Group],
  edges: Count,
  filled: Int,
  height: Int,
  index: Int,
) {
  spec at = level_start(edges, height - 1) + index

  require fills_leaves(chain, edges), height >= 1, 0 <= index < node_count(edges, height)
  require at < groups.size,
    group_size * (at + 1) <= filled,
    is_filled_to(chain, groups, edges, filled)

  claim bounds_of_group(groups[at]) == node_box(chain, edges, height, index)

  prove every slot in 0..group_size {
    groups[at][slot] == node_box(chain, edges, height - 1, group_size * index + slot)
  } by {
    stores_node(chain, edges, height - 1, index, slot)
  }
}

// The slots that are left over at the end of a level should be empty, as they are.
proof fn finishes_level(chain: [Corner], groups: [Group], edges: Count, height: Int) {
  spec start = level_start(edges, height)

  require height >= 0
  require is_filled_to(chain, groups, edges, group_size * start + node_count(edges, height))

  claim is_filled_to(chain, groups, edges, group_size * level_start(edges, height + 1))

  last = node_count(edges, height + 1) - 1
  prove every slot in 0..group_size {
    if group_size * last + slot >= node_count(edges, height) {
      stored_box(chain, edges, 0, start + last, slot) == Bounds.empty()
    }
  } by {
    stores_node(chain, edges, height, last, slot)
  }
}

pub proof fn finds_node(
  chain: [Corner],
  groups: [Group],
  edges: Count,
  height: Int,
  group: Int,
  slot: Int,
) {
  spec at = level_start(edges, height) + group

  require is_tree(chain, groups, edges), 0 <= height < height_of(edges)
  require 0 <= group < node_count(edges, height + 1), 0 <= slot < group_size

  claim at < groups.size
    and groups[at][slot] == node_box(chain, edges, height, group_size * group + slot)

  stores_node(chain, edges, height, group, slot)
}

pub proof fn Node.finds_children(self, chain: [Corner], groups: [Group], edges: Count) {
  require is_tree(chain, groups, edges), @is_in(edges), @height > 0

  claim @below + @index < groups.size and @has_children(groups[@below + @index], chain, edges)

  finds_node(chain, groups, edges, @height - 1, @index, 0)
  prove every slot in 0..group_size {
    groups[@below + @index][slot] == node_box(chain, edges, @height - 1, group_size * @index + slot)
  } by {
    finds_node(chain, groups, edges, @height - 1, @index, slot)
  }
}

pub proof fn has_root(chain: [Corner], groups: [Group], edges: Count) {
  require is_tree(chain, groups, edges), groups.size <= 1 << 48

  claim fills_leaves(chain, edges) and root_of(edges, groups).is_in(edges)
  claim root_of(edges, groups).height == height_of(edges)

  unfold is_tree(chain, groups, edges)
  root_is_alone(edges)
}

pub proof fn lone_leaf_is_tree(chain: [Corner], edges: Count) {
  require edges <= leaf_size, chain.size == leaf_size + 1

  claim is_tree(chain, [], edges)
  claim node_box(chain, edges, height_of(edges), 0) == bounds_of_leaf(chain)
}

// Every box above an edge holds both of its ends.
pub proof fn box_holds_edge(chain: [Corner], edges: Count, height: Int, edge: Int) {
  spec box = node_box(chain, edges, height, ancestor(edge, height))

  require fills_leaves(chain, edges), 0 <= edge < edges, height >= 0
  decreases height

  claim box.has(chain[edge].motion()) and box.has(chain[edge + 1].motion())

  if height > 0 {
    box_holds_edge(chain, edges, height - 1, edge)
    box_holds_child(
      chain,
      edges,
      height,
      ancestor(edge, height),
      ancestor(edge, height - 1) % group_size,
    )
  }
}

proof fn box_holds_child(chain: [Corner], edges: Count, height: Int, index: Int, slot: Int) {
  require fills_leaves(chain, edges),
    height >= 1,
    0 <= index < node_count(edges, height),
    0 <= slot < group_size

  claim node_box(chain, edges, height, index)
    .includes(node_box(chain, edges, height - 1, group_size * index + slot))

  unfold node_box(chain, edges, height, index)
}

// Whether a box holds the corners from start to end, but for those that start an edge beneath the
// nodes from low up to high.
spec fn holds_all_but(
  bounds: Bounds,
  chain: [Corner],
  start: Size,
  end: Size,
  height: Int,
  low: Int,
  high: Int,
) -> Bool {
  end < chain.size and every k in start..end + 1 {
    bounds.has(chain[k].motion()) or (k < end and low <= ancestor(k, height) < high)
  }
}

spec fn includes_nodes(
  bounds: Bounds,
  chain: [Corner],
  edges: Count,
  height: Int,
  low: Int,
  high: Int,
) -> Bool {
  every node in low..high { bounds.includes(node_box(chain, edges, height, node)) }
}

spec fn is_stored(chain: [Corner], groups: [Group], edges: Count, height: Int, node: Int) -> Bool {
  at = level_start(edges, height) + node / group_size
  node >= 0
    and at < groups.size
    and groups[at][node % group_size] == node_box(chain, edges, height, node)
}

proof fn holds_ends(chain: [Corner], start: Size, end: Size) {
  spec (first, last) = (chain[start..start + leaf_size + 1], chain[end - leaf_size..end + 1])
  spec bounds = bounds_of_leaf(first).union(bounds_of_leaf(last))

  require start + 4 * leaf_size <= end < chain.size

  claim holds_all_but(bounds, chain, start, end, 0, leaf_count(start), end / leaf_size)
}

// Taking in the nodes at each end of a span leaves just those in its middle.
proof fn narrows(
  before: Bounds,
  after: Bounds,
  chain: [Corner],
  edges: Count,
  start: Size,
  end: Size,
  height: Int,
  span: (Int, Int, Int, Int),
) {
  require fills_leaves(chain, edges), end <= edges, height >= 0, after.includes(before)
  require holds_all_but(before, chain, start, end, height, span.0, span.3)
  require includes_nodes(after, chain, edges, height, span.0, span.1)
  require includes_nodes(after, chain, edges, height, span.2, span.3)

  claim holds_all_but(after, chain, start, end, height, span.1, span.2)

  prove every k in start..end + 1 {
    after.has(chain[k].motion()) or (k < end and span.1 <= ancestor(k, height) < span.2)
  } by {
    if k < end { box_holds_edge(chain, edges, height, k) }
  }
}

proof fn root_holds_all(chain: [Corner], groups: [Group], edges: Count) {
  require is_tree(chain, groups, edges), edges > leaf_size

  claim groups.size > 0 and edges < chain.size
  claim every k in 0..edges {
    bounds_of_group(groups[groups.size - 1]).has(chain[k].motion())
  }

  unfold is_tree(chain, groups, edges)
  root_is_alone(edges)
  unites_group(chain, groups, edges, group_size * groups.size, height_of(edges), 0)
  prove every k in 0..edges {
    node_box(chain, edges, height_of(edges), 0).has(chain[k].motion())
  } by {
    box_holds_edge(chain, edges, height_of(edges), k)
  }
}

pub proof fn box_is_least(chain: [Corner], edges: Count, height: Int, index: Int, box: Rectangle) {
  require every k in 0..chain.size { box.has(chain[k].motion().from) }
  decreases max(height, 0)

  claim box.includes(node_box(chain, edges, height, index).from)

  if height > 0 {
    prove every child in group_size * index..group_size * (index + 1) {
      box.includes(node_box(chain, edges, height - 1, child).from)
    } by {
      box_is_least(chain, edges, height - 1, child, box)
    }
  }
}

// If every corner's margin fits, so does every box's.
pub proof fn box_fits(chain: [Corner], edges: Count, height: Int, index: Int, gap: Gap) {
  require every k in 0..chain.size { fits(chain[k].motion(), gap) }
  decreases max(height, 0)

  claim node_box(chain, edges, height, index).fits(gap)

  unfold node_box(chain, edges, height, index)
  if height > 0 {
    prove every child in group_size * index..group_size * (index + 1) {
      node_box(chain, edges, height - 1, child).fits(gap)
    } by {
      box_fits(chain, edges, height - 1, child, gap)
    }
  }
}
