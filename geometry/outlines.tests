import math { tau }
import random
import ../exact/times { ticks_per_move }
import ./motions { max_coordinate }
import ../tests/helpers { corner_of, moving, points }

test "an outline needs the same corners, and at least one, at each end of its move" {
  expect Outline([], []) fails :no_corners
  expect Outline(points([(0, 0)]), []) fails :corner_counts_differ
  expect Outline(points([(0, 0)]), points([(0, 0), (1, 1)])) fails :corner_counts_differ
}

test "a corner that's out of range is refused, and named" {
  good = points([(0, 0), (max_coordinate, 0), (0, -max_coordinate)])
  bad = points([(0, 0), (max_coordinate, 0), (0, -max_coordinate - 1)])
  expect Outline.still(good) succeeds
  expect Outline(good, bad) fails :too_large(point) and point == bad[2]
  expect Outline(bad, good) fails :too_large(point) and point == bad[2]
}

test "the last edge closes an outline, unless it's a path" {
  from = points([(0, 0), (4, 0), (0, 4)])
  to = points([(1, 0), (5, 0), (1, 4)])
  closed = Outline(from, to, each(Form.solid, Form.hollow))
  expect ends_of(closed, 2) == (moving(0, 4, 1, 4), moving(0, 0, 1, 0))
  expect corner_after(closed, 1) == 2 and corner_after(closed, 2) == 0

  path = Outline(from, to, :path)
  expect ends_of(path, 2) == (moving(0, 4, 1, 4), moving(0, 4, 1, 4))
  expect corner_after(path, 2) == 2
}

fn plain_bounds(outline: Outline, edges: [Size]) -> Bounds {
  var bounds = Bounds.empty()
  for edge in edges {
    (start, end) = ends_of(outline, edge)
    bounds = bounds.union(Bounds.of(corner_of(start))).union(Bounds.of(corner_of(end)))
  }

  bounds
}

// The edges beneath a node, whose box has to be the one around them.
fn edges_beneath(outline: Outline, node: Node, bounds: Bounds) -> List<Size> {
  var edges = List<Size>()
  if node.height == 0 {
    for edge in leaf_size * node.index..min(leaf_size * (node.index + 1), outline.count) {
      edges.push(edge)
    }
  } else {
    for slot, child in children_of(outline, node) {
      if child == Bounds.empty() { continue }
      edges.append(edges_beneath(outline, node.child(slot, outline.count), child))
    }
  }

  expect bounds == plain_bounds(outline, edges)
  edges
}

fn tangle(count: Size, form: Form) -> Outline {
  from = List.filled_by(count, i => Point { x: i * 7919 % 10_007, y: i * i % 10_009 })
  Outline(from, from.reversed(), form)
}

test "the tree has each edge once, inside every box above it" {
  count = each(List.filled_by(40, i => i + 1) + [255, 256, 257, 2048, 2049])
  outline = tangle(count, each(Form.all))
  expect edges_beneath(outline, root_of(outline), outline.bounds)
    == List.filled_by(count, i => Size(i))
}

test "a run's box is the one around its edges" (seed: u64, form: Form) {
  var rng = random.new(seed)
  size = [rng.between(1, 40), rng.between(1, 600), 32, 256][rng.below(4)]
  outline = tangle(size, form)
  for (start, count) in [(0, size), (rng.below(size), rng.between(1, size))] {
    edges = List.filled_by(count, i => Size((start + i) % size))
    expect bounds_of_run(outline, start, count) == plain_bounds(outline, edges)
  }
}

test "the first corner that's out of range is the one named, wherever it is" {
  count = each(1..14)
  at = each(0..count)
  good = List.filled_by(count, i => Point { x: i, y: -max_coordinate })
  far = each(max_coordinate + 1, -max_coordinate - 1, 1 << 32, Int.min_value(), Int.max_value())
  var bad = copy good, later = copy good
  bad[at] = each(Point { x: far, y: 0 }, Point { x: 0, y: far })
  for i in at + 1..count { later[i].y = Int.max_value() - i }
  expect Outline(bad, later) fails :too_large(point) and point == bad[at]
  expect Outline(later, bad, :path) fails :too_large(point) and point == bad[at]
}

test "no edge ever enters the clearing" (seed: u64) {
  var rng = random.new(seed), from = List<Point>(), to = List<Point>()
  count = rng.between(5, 200)
  radius = F64([30, 10_000, max_coordinate - 9][rng.below(3)])
  for i in 0..count {
    angle = tau * F64(i) / F64(count)
    (x, y) = (Int(radius * angle.cos()), Int(radius * angle.sin()))
    from.push(Point { x, y })
    to.push(Point { x: x + rng.between(-2, 2), y: y + rng.between(-2, 2) })
  }

  outline = Outline(from, to, :hollow)
  :tree(tree) = outline.body else panic("it has more than one leaf")
  for edge in 0..count {
    expect not tree.clearing.meets(plain_bounds(outline, [edge]).sweep())
  }
}

test "a box stays in a hold's clearing until it gets to the wall" {
  side = List.filled_by(20, i => Point { x: 100 * i, y: 0 })
  corners = side + side.map(p => Point { x: 1900 - p.x, y: 1000 })
  hold = Outline.still(corners, :hollow)
  rising = Bounds.of(corner_of(moving(900, 500, 900, 1500)))
  expect stays_in_clearing(hold, rising, ticks_per_move * 49 / 100)
  expect not stays_in_clearing(hold, rising, ticks_per_move / 2)
  expect not stays_in_clearing(Outline.still(corners), rising, 0)
}
