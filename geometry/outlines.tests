import ./motions { max_coordinate }
import ../tests/helpers { moving, points }

test "an outline needs the same corners, and at least one, at each end of its move" {
  expect Outline([], []) fails :no_corners
  expect Outline(points([(0, 0)]), []) fails :corner_counts_differ
  expect Outline(points([(0, 0)]), points([(0, 0), (1, 1)])) fails :corner_counts_differ
}

test "a corner that's out of range is refused, and named" {
  good = points([(0, 0), (max_coordinate, 0), (0, -max_coordinate)])
  bad = points([(0, 0), (max_coordinate, 0), (0, -max_coordinate - 1)])
  expect Outline.still(good) succeeds
  expect Outline(good, bad) fails :too_large(point) and point == bad[2]
  expect Outline(bad, good) fails :too_large(point) and point == bad[2]
}

test "the last edge closes an outline, unless it's a path" {
  from = points([(0, 0), (4, 0), (0, 4)])
  to = points([(1, 0), (5, 0), (1, 4)])
  closed = Outline(from, to, each(Form.solid, Form.hollow))
  expect ends_of(closed, 2) == (moving(0, 4, 1, 4), moving(0, 0, 1, 0))
  expect corner_after(closed, 1) == 2 and corner_after(closed, 2) == 0

  path = Outline(from, to, :path)
  expect ends_of(path, 2) == (moving(0, 4, 1, 4), moving(0, 4, 1, 4))
  expect corner_after(path, 2) == 2
}

// The edges beneath a node, each of which has to be within its box.
fn edges_beneath(outline: Outline, node: Size) -> List<Size> {
  edges: List<Size> = if edge_of(outline, node) is some(edge) {
    [edge]
  } else {
    edges_beneath(outline, 2 * node + 1) + edges_beneath(outline, 2 * node + 2)
  }

  box = bounds_of(outline, node)
  for edge in edges {
    (start, end) = ends_of(outline, edge)
    expect box.union(Bounds.around(start, end)) == box
  }

  edges
}

test "the tree has each edge once, inside every box above it" {
  count = each(1..20)
  from = List.filled_by(count, i => Point { x: i * 7 % 11, y: i * i % 13 })
  outline = Outline(from, from.reversed(), each(Form.all))
  expect edges_beneath(outline, 0).sorted() == List.filled_by(count, i => Size(i))
}
