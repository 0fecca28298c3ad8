// An outline whose corners all move, each from one whole position to another.

must only panic explicitly

import ./bounds { Bounds, Rectangle, Speeds }
import ./edges { side_of }
import ./motions { Motion, Point, Position, Refusal, is_in_range }

// A solid or hollow outline has an edge from its last corner back to its first, and a path doesn't.
// Only a solid one includes the area inside it, which is all that it winds around.
pub type Form = solid | hollow | path

// A part of an outline. Edge i runs from corner i to the next, and doesn't include either of them.
pub type Feature = corner(Int) | edge(Int) | interior

// The chain has the corners, and then the end of the last edge. A path's last edge leads from its
// last corner to itself, so in every form each corner starts exactly one edge.
//
// The tree has a box around each run of edges. It's stored like a heap: node 0 is the root, node i
// has the children 2i + 1 and 2i + 2, and the leaves come last, with one edge each.
pub type Outline {
  // A box around all the ground that it covers.
  internal sweep: Rectangle,
  internal start: Rectangle,
  internal speeds: Speeds,
  pub readonly form: Form,
  chain: List<Motion>,
  tree: List<Bounds>,
} where chain.size >= 2 and tree.size == 2 * chain.size - 3

// Corner i moves from from[i] to to[i]. The corners may go either way around, and may repeat.
pub fn Outline.new(from: [Point], to: [Point], form: Form = :solid) -> Outline fails Refusal {
  claim succeeds
    == (from.size > 0
      and from.size == to.size
      and every i in 0..from.size { is_in_range(from[i]) and is_in_range(to[i]) })

  claim if succeeds { result.form == form and result.has_corners(from, to) }

  if from.size != to.size { fail :corner_counts_differ }
  if from.is_empty() { fail :no_corners }

  var chain = List<Motion>()
  chain.reserve(from.size + 1)
  for i, point in from { chain.push(Motion(point, to[i])) }
  chain.push(chain[if form is :path { from.size - 1 } else { 0 }])
  tree = tree_of(chain)
  Bounds { from: start, to: end } = tree[0]
  Outline { sweep: start.union(end), start, speeds: start.speeds_to(end), form, tree, chain }
}

simd fn tree_of(chain: [Motion]) -> List<Bounds> {
  require chain.size >= 2
  claim result.size == 2 * chain.size - 3

  first_leaf = chain.size - 2
  var tree = List.filled(2 * first_leaf + 1, Bounds.around(chain[0], chain[1]))
  for edge in 1..=first_leaf {
    tree[first_leaf + edge] = Bounds.around(chain[edge], chain[edge + 1])
  }

  for node in reverse 0..first_leaf { tree[node] = tree[2 * node + 1].union(tree[2 * node + 2]) }
  tree
}

// An outline that stays where it is.
pub fn Outline.still(corners: [Point], form: Form = :solid) -> Outline fails Refusal {
  claim succeeds == (corners.size > 0 and every corner in corners { is_in_range(corner) })
  claim if succeeds { result.form == form and result.has_corners(corners, corners) }

  Outline(corners, corners, form)
}

pub spec fn Outline.has_corners(self, from: [Point], to: [Point]) -> Bool {
  @chain.size == from.size + 1
    and to.size == from.size
    and every i in 0..from.size { @chain[i].goes(from[i], to[i]) }
}

pub fn Outline.corner_count(self) -> Size { @chain.size - 1 }

// The motions of an edge's start and end.
pub fn ends_of(outline: Outline, edge: Size) -> (Motion, Motion) {
  require edge < outline.corner_count()

  (outline.chain[edge], outline.chain[edge + 1])
}

// The corner at which an edge ends.
pub fn corner_after(outline: Outline, edge: Size) -> Int {
  if edge + 1 < outline.corner_count() {
    edge + 1
  } else if outline.form is :path {
    edge
  } else {
    0
  }
}

// The box around some edges in a row, which may go on from the last edge to the first.
pub fn box_at_start(outline: Outline, start: Size, count: Size) -> Rectangle {
  bounds_of_run(outline, start, count).from
}

pub fn box_at_end(outline: Outline, start: Size, count: Size) -> Rectangle {
  bounds_of_run(outline, start, count).to
}

fn bounds_of_run(outline: Outline, start: Size, count: Size) -> Bounds {
  leaves = outline.tree[outline.corner_count() - 1..]
  var bounds = leaves[start]
  for i in 1..count { bounds = bounds.union(leaves[(start + i) % leaves.size]) }
  bounds
}

pub fn has_node(outline: Outline, node: Int) -> Bool { 0 <= node < 2 * outline.corner_count() - 1 }

pub fn bounds_of(outline: Outline, node: Size) -> Bounds {
  require has_node(outline, node)

  outline.tree[node]
}

// Returns none unless the node is a leaf.
pub fn edge_of(outline: Outline, node: Size) -> Size? {
  Size.of(node - (outline.corner_count() - 1))
}

// Whether a solid outline has a point inside it at the start. For a point on an edge, it may say
// either.
pub fn encloses(outline: Outline, point: Position) -> Bool {
  outline.form is :solid
    and outline.tree[0].from.left() <= point.x
    and winding(outline, 0, point) != 0
}

// Counts the edges beneath a node that pass to the right of the point: 1 for each that goes up, and
// -1 for each that goes down. An edge includes only its lower end, so a corner isn't counted twice.
// allow(deep-input): each call goes one level down a balanced tree.
fn winding(outline: Outline, node: Size, point: Position) -> Int {
  require has_node(outline, node)
  decreases outline.tree.size - node

  box = outline.tree[node].from
  if not (box.bottom() <= point.y < box.top() and point.x <= box.right()) { return 0 }

  edge = edge_of(outline, node) else {
    left = winding(outline, 2 * node + 1, point)
    right = winding(outline, 2 * node + 2, point)
    return left.checked_add(right) else panic("each edge adds at most 1")
  }

  (start, end) = ends_of(outline, edge)
  direction = if start.from.y < end.from.y { 1 } else { -1 }
  if side_of(point, start.from, end.from) == direction { direction } else { 0 }
}
