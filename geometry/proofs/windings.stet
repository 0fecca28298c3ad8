// Proofs about how often an outline winds around a point at the start.

part of outlines

// What the first few edges add to the winding.
internal spec fn Outline.turns_before(self, point: Position, edges: Int) -> Int {
  decreases max(edges, 0)

  if edges <= 0 { 0 } else { @turns_before(point, edges - 1) + @turn_of(point, edges - 1) }
}

internal spec fn Outline.turn_of(self, point: Position, edge: Int) -> Int {
  opaque

  claim -1 <= result <= 1 and (@has(edge) or result == 0)

  if @has(edge) { turn(point, @corner(edge).from, @edge_end(edge).from) } else { 0 }
}

// What the edges beneath some nodes add.
spec fn Outline.turns_beneath(self, point: Position, height: Int, low: Int, high: Int) -> Int {
  @turns_before(point, first_edge(height, high)) - @turns_before(point, first_edge(height, low))
}

proof fn Outline.turns_are_few(self, point: Position, edges: Int) {
  decreases max(edges, 0)

  claim -min(max(edges, 0), @count) <= @turns_before(point, edges) <= min(max(edges, 0), @count)
  claim if edges >= @count { @turns_before(point, edges) == @turns_before(point, @count) }

  if edges > 0 { @turns_are_few(point, edges - 1) }
}

proof fn Outline.skips_edges(self, point: Position, low: Int, high: Int) {
  require 0 <= low <= high, every edge in low..high { @turn_of(point, edge) == 0 }
  decreases high - low

  claim @turns_before(point, high) == @turns_before(point, low)

  if low < high { @skips_edges(point, low, high - 1) }
}

spec fn may_turn(box: Rectangle, point: Position) -> Bool {
  box.bottom() <= point.y < box.top() and point.x <= box.right()
}

// An edge that passes a point's level does so between its two ends.
proof fn turn_by_box(box: Rectangle, point: Position, start: Position, end: Position) {
  require box.has(start), box.has(end)

  claim may_turn(box, point) or turn(point, start, end) == 0
  claim if point.x < box.left() {
    turn(point, start, end) == Int(start.y <= point.y) - Int(end.y <= point.y)
  }
}

proof fn Outline.skips_node(self, point: Position, height: Int, index: Int) {
  require height >= 0, index >= 0

  claim may_turn(@box_of(height, index).from, point)
    or @turns_beneath(point, height, index, index + 1) == 0

  (low, high, box) =
    (first_edge(height, index), first_edge(height, index + 1), @box_of(height, index).from)
  if not may_turn(box, point) {
    prove every edge in low..high { @turn_of(point, edge) == 0 } by {
      trees.ancestor_by_edges(edge, height, index)
      trees.ancestor_by_edges(edge, height, index + 1)
      if @has(edge) {
        @holds_edge(height, edge)
        turn_by_box(box, point, @corner(edge).from, @edge_end(edge).from)
      }
    }

    trees.ancestor_by_edges(high, height, index)
    trees.ancestor_by_edges(high, height, index + 1)
    @skips_edges(point, low, high)
  }
}

proof fn Outline.turn_in_chain(self, point: Position, edge: Int) {
  require 0 <= edge, edge + 1 < @chain().size

  claim @turn_of(point, edge)
    == turn(point, @chain()[edge].motion().from, @chain()[edge + 1].motion().from)
}

proof fn Outline.turns_at_root(self, point: Position) {
  claim @turns_beneath(point, height_of(@count), 0, 1) == @winding(point)

  height = height_of(@count)
  @bounds_hold_edge(@count - 1)
  trees.ancestor_by_edges(0, height, 0)
  trees.ancestor_by_edges(@count - 1, height, 1)
}

// A solid outline only winds around points that are in its box.
internal proof fn Outline.winds_within_box(self, point: Position) {
  require @surrounds(point)

  claim @bounds.from.has(point)

  @turns_at_root(point)
  @skips_node(point, height_of(@count), 0)
  if point.x < @bounds.from.left() { @turns_cancel(point, @count) }
}

// From the left of the box, every edge that passes the point's level counts.
proof fn Outline.turns_cancel(self, point: Position, edges: Int) {
  spec reached = if edges == 0 { @corner(0) } else { @edge_end(edges - 1) }

  require point.x < @bounds.from.left(), 0 <= edges <= @count
  decreases edges

  claim @turns_before(point, edges)
    == Int(@corner(0).from.y <= point.y) - Int(reached.from.y <= point.y)

  if edges > 0 {
    @turns_cancel(point, edges - 1)
    @bounds_hold_edge(edges - 1)
    turn_by_box(@bounds.from, point, @corner(edges - 1).from, reached.from)
  }
}
