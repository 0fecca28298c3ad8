// An outline whose corners all move, each from one whole position to another.

must only panic explicitly

part proofs/outlines, proofs/windings

import ../exact/instants { Instant }
import ../exact/signs { signs_multiply }
import ../exact/times { Tick, is_up_to }
import ./bounds { Bounds, Rectangle }
import ./edges { side_of }
import ./motions {
  Corner, Gap, Motion, Point, Position, Refusal, are_still, four_corners, is_in_range,
}
import ./touching { leftness_of, turn }
import ./trees {
  Count, Group, Leaf, Node, ancestor, bounds_of_leaf, clearing_in, clears_groups, first_edge,
  group_size, has_root, height_of, is_tree, leaf_size, node_box, node_count, root_is_alone, tree_of,
}

// A solid or hollow outline has an edge from its last corner back to its first, and a path doesn't.
// Only a solid one includes the area inside it, which is all that it winds around.
pub type Form = solid | hollow | path

// A part of an outline. Edge i runs from corner i to the next, and doesn't include either of them.
pub type Feature = corner(Int) | edge(Int) | interior

pub type Outline {
  // A box around all the ground that it covers.
  internal readonly sweep: Rectangle,
  internal readonly bounds: Bounds,
  pub readonly form: Form,
  // Equal boxes don't show this, since corners can change places within one.
  internal readonly is_still: Bool,
  count: Count,
  body: Body,
}
  claim @is_still == stays_put(@body.chain(), @count)
  // The chain and the tree have the sizes that the count calls for, and every box is the right one.
  claim is_closed(@body.chain(), @count, @form) and is_tree(@body.chain(), @body.groups(), @count)
  claim @bounds == node_box(@body.chain(), @count, height_of(@count), 0)
    and @sweep == @bounds.sweep()
  // No edge ever enters the clearing.
  claim if @body is :tree(tree) {
    is_clear(tree.clearing, tree.chain, @count)
      and (@form is :hollow or tree.clearing == Bounds.empty().from)
  }

// The chain has the corners, and then the end of the last edge, which is repeated to fill the last
// leaf. A path's last edge leads from its last corner to itself, so in every form each corner
// starts exactly one edge. An outline with just one leaf needs no tree, and allocates nothing.
type Body = leaf([Corner; leaf_size + 1]) | tree(Tree)

// The clearing is a box that no edge ever enters. Only a hollow outline looks for one, since it's
// the one that others move about inside.
data Tree { chain: List<Corner>, groups: List<Group>, clearing: Rectangle }

// Corner i moves from from[i] to to[i]. The corners may go either way around, and may repeat.
pub simd fn Outline.new(from: [Point], to: [Point], form: Form = :solid) -> Outline fails Refusal {
  claim succeeds
    == (from.size > 0
      and from.size == to.size
      and every i in 0..from.size { is_in_range(from[i]) and is_in_range(to[i]) })

  claim if succeeds { result.form == form and result.has_corners(from, to) }
  claim terminates

  if from.size != to.size { fail :corner_counts_differ }
  if from.is_empty() { fail :no_corners }

  count = from.size
  last = if form is :path { count - 1 } else { 0 }
  if count <= leaf_size {
    [a, b, c, d] = four_corners(from, to, 0, last)
    leaf = [a, b, c, d, if form is :path { d } else { a }]
    (bounds, is_still) = (bounds_of_leaf(leaf), are_still([a, b, c, d]))
    proof trees.lone_leaf_is_tree(leaf, count)
    return Outline { sweep: bounds.sweep(), bounds, form, is_still, count, body: :leaf(leaf) }
  }

  var chain = List<Corner>(), is_still = true
  full = (count - 1) / leaf_size * leaf_size
  chain.reserve_exact(full + leaf_size + 1)
  for leaf in 0..full / leaf_size {
    invariant chain.size == leaf_size * leaf
    invariant every k in 0..chain.size { chain[k].motion().goes(from[k], to[k]) }
    invariant is_still
      == every k in 0..chain.size { chain[k].motion().from == chain[k].motion().to }

    i = leaf_size * leaf
    four = four_corners(from[i..i + 4], to[i..i + 4], 0, 0)
    is_still = is_still and are_still(four)
    for corner in four { chain.push(corner) }
  }

  rest = four_corners(from, to, full, last)
  is_still = is_still and are_still(rest)
  for corner in rest { chain.push(corner) }
  chain.push(chain[last])
  (groups, bounds) = tree_of(chain, count)
  clearing = if form is :hollow {
    clearing_in(bounds.from, groups, count)
  } else {
    Bounds.empty().from
  }

  proof clears_leaves(clearing, chain, groups, count)
  Outline {
    sweep: bounds.sweep(),
    bounds,
    form,
    is_still,
    count,
    body: :tree(Tree { chain, groups, clearing }),
  }
}

inline fn Outline.chain(self) -> [Corner] { @body.chain() }
inline fn Outline.groups(self) -> [Group] { @body.groups() }

inline fn Body.chain(self) -> [Corner] {
  match self {
    :leaf(corners) => corners[..]
    :tree(tree) => tree.chain[..]
  }
}

inline fn Body.groups(self) -> [Group] {
  match self {
    :leaf(_) => []
    :tree(tree) => tree.groups[..]
  }
}

// An outline that stays where it is.
pub fn Outline.still(corners: [Point], form: Form = :solid) -> Outline fails Refusal {
  claim succeeds == (corners.size > 0 and every corner in corners { is_in_range(corner) })
  claim if succeeds { result.form == form and result.has_corners(corners, corners) }

  Outline(corners, corners, form)
}

pub spec fn Outline.has_corners(self, from: [Point], to: [Point]) -> Bool {
  @count == from.size
    and to.size == from.size
    and every i in 0..from.size { @corner(i).goes(from[i], to[i]) }
}

// Whether it has a corner, and so an edge, with this number.
pub spec fn Outline.has(self, i: Int) -> Bool { 0 <= i < @count }

// How a corner moves. A number that isn't a corner's stands for nothing in particular.
pub spec fn Outline.corner(self, i: Int) -> Motion {
  (@chain().get(i) else Corner { at: [0; 4] }).motion()
}

// The corner at which an edge ends, and how it moves. A path's last edge is just its last corner.
pub spec fn Outline.after(self, edge: Int) -> Int {
  if @form is :path { min(edge + 1, @count - 1) } else if edge + 1 == @count { 0 } else { edge + 1 }
}

pub spec fn Outline.edge_end(self, edge: Int) -> Motion { @corner(@after(edge)) }

pub spec fn Outline.moves(self) -> Bool {
  any i in 0..@count { @corner(i).from != @corner(i).to }
}

// Whether every coordinate stays in range if the gap is added to it or taken from it.
pub spec fn Outline.fits(self, gap: Int) -> Bool {
  opaque

  claim if gap == 0 { result }

  every i in 0..@count { motions.fits(@corner(i), gap) }
}

// How many edges on from the start this one is, going on from the last edge to the first.
internal spec fn Outline.steps(self, start: Int, edge: Int) -> Int {
  edge - start + if edge < start { @count } else { 0 }
}

internal spec fn Outline.is_edge_in(self, edge: Int, bounds: Bounds) -> Bool {
  bounds.has(@corner(edge)) and bounds.has(@edge_end(edge))
}

pub fn Outline.corner_count(self) -> Size { @count }

// The motions of an edge's start and end.
pub fn ends_of(outline: Outline, edge: Size) -> (Motion, Motion) {
  proved require edge < outline.count
  claim result == (outline.corner(edge), outline.edge_end(edge))

  ends = outline.chain()[edge..edge + 2]
  (ends[0].motion(), ends[1].motion())
}

// The corner at which an edge ends.
pub fn corner_after(outline: Outline, edge: Size) -> Int {
  claim if edge < outline.count { result == outline.after(edge) }

  if edge + 1 < outline.corner_count() {
    edge + 1
  } else if outline.form is :path {
    edge
  } else {
    0
  }
}

// The box around some edges in a row, which may go on from the last edge to the first.
pub simd fn bounds_of_run(outline: Outline, start: Size, count: Size) -> Bounds {
  proved require start < outline.count, count <= outline.count
  claim every edge in 0..outline.count {
    if outline.steps(start, edge) < count { outline.is_edge_in(edge, result) }
  } by {
    outline.has_edge_in_chain(edge)
  }

  end = start + count
  bounds = outline.bounds_of_edges(start, min(end, outline.count))
  if end <= outline.count {
    bounds
  } else {
    bounds.union(outline.bounds_of_edges(0, end - outline.count))
  }
}

inline fn Outline.bounds_of_edges(self, start: Size, end: Size) -> Bounds {
  proved require start <= end <= @count

  trees.bounds_of_edges(@chain(), @groups(), @count, start, end)
}

pub inline fn widened_bounds(outline: Outline, gap: Gap) -> Bounds {
  proved require outline.fits(gap)
  claim outline.bounds.fits(gap) and result == outline.bounds.widened(gap)

  proof outline.box_fits(height_of(outline.count), 0, gap)
  outline.bounds.widened(gap)
}

// The box around one edge, which may be one of those that fill the last leaf.
pub inline fn bounds_of_edge(outline: Outline, edge: Size) -> Bounds {
  proved require edge / leaf_size * leaf_size < outline.count
  claim if edge < outline.count { outline.is_edge_in(edge, result) }
  claim every gap: Gap {
    if edge < outline.count
        and motions.fits(outline.corner(edge), gap)
        and motions.fits(outline.edge_end(edge), gap) {
      result.fits(gap)
    }
  }

  ends = outline.chain()[edge..edge + 2]
  Bounds.of(ends[0]).union(Bounds.of(ends[1]))
}

// Whether a moving box surely stays clear of the edges until the limit, by staying in the
// clearing.
pub inline fn stays_in_clearing(outline: Outline, moving: Bounds, limit: Tick) -> Bool {
  outline.body is :tree(tree) and tree.clearing.holds_until(moving, limit)
}

pub inline fn root_of(outline: Outline) -> Node {
  claim outline.has_node(result, outline.bounds)
    and result.height == height_of(outline.count)
    and result.index == 0

  proof has_root(outline.chain(), outline.groups(), outline.count)
  trees.root_of(outline.count, outline.groups())
}

pub inline fn children_of(outline: Outline, node: Node) -> read Group {
  proved require node.is_in(outline.count), node.height > 0

  proof outline.has_children(node)
  node.children(outline.groups())
}

pub inline fn leaf_of(outline: Outline, index: Size) -> Leaf {
  proved require leaf_size * index < outline.count

  trees.leaf_of(outline.chain(), index)
}

// Whether a solid outline has a point inside it at the start. For a point on an edge, it may say
// either.
pub fn encloses(outline: Outline, point: Position) -> Bool {
  claim result == outline.surrounds(point)

  proof outline.turns_at_root(point)
  outline.form is :solid and winding(outline, root_of(outline), point) != 0
}

pub spec fn Outline.surrounds(self, point: Position) -> Bool {
  @form is :solid and @winding(point) != 0
}

// How often its edges wind around a point at the start, found by adding up every edge's turn.
pub spec fn Outline.winding(self, point: Position) -> Int { @turns_before(point, @count) }

// Counts the edges beneath a node that pass to the right of the point: 1 for each that goes up, and
// -1 for each that goes down. An edge includes only its lower end, so a corner isn't counted twice.
// allow(deep-input): each call goes one level down a balanced tree.
fn winding(outline: Outline, node: Node, point: Position) -> Int {
  proved require node.is_in(outline.count)
  decreases node.height
  claim result == outline.turns_beneath(point, node.height, node.index, node.index + 1)

  spec before = outline.turns_before(point, first_edge(node.height, node.index))
  proof outline.turns_are_few(point, first_edge(node.height, node.index))
  var turns = 0
  if node.height == 0 {
    leaf = leaf_of(outline, node.index)
    for k in 0..leaf_size {
      invariant before + turns == outline.turns_before(point, leaf_size * node.index + k)

      proof outline.turn_in_chain(point, leaf_size * node.index + k)
      (start, end) = (leaf[k].motion().from, leaf[k + 1].motion().from)
      direction = Int(start.y <= point.y) - Int(end.y <= point.y)
      if direction != 0 and side_of(point, start, end) == direction { turns += direction }
    }

    return turns
  }

  proof outline.has_children(node)
  for slot, child in children_of(outline, node) {
    spec index = group_size * node.index + slot

    invariant before + turns == outline.turns_before(point, first_edge(node.height - 1, index))

    proof {
      outline.skips_node(point, node.height - 1, index)
      outline.turns_are_few(point, first_edge(node.height - 1, index + 1))
      outline.is_node_or_empty(node.height - 1, index)
    }

    box = child.from
    if box.bottom() <= point.y < box.top() and point.x <= box.right() {
      turns += winding(outline, node.child(slot, outline.count), point)
    }
  }

  turns
}
