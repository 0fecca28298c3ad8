// Proofs that if one corner starts inside a solid outline, either all do or some edges touch.

part of nesting

proof fn box_is_inside(inner: Outline, outer: Outline) {
  require is_all_inside(inner, outer)

  claim outer.surrounds(inner.corner(0).from) and outer.bounds.from.includes(inner.bounds.from)

  prove every i in 0..inner.corner_count() { outer.bounds.from.has(inner.corner(i).from) } by {
    outer.winds_within_box(inner.corner(i).from)
  }

  inner.has_least_box(outer.bounds.from)
}

// Of two nested outlines, the box of each meets a box around the other's first edge, or holds it.
pub proof fn nested_boxes_meet(first: Outline, second: Outline, t: Instant) {
  require are_nested(first, second), t.order(0, 1) == 0

  claim first.bounds.meets_at(second.bounds, t)
  claim second.form is :solid or first.bounds.meets_at(second.box_of(0, 0), t)

  first.bounds_hold_edge(0)
  second.bounds_hold_edge(0)
  if is_all_inside(first, second) {
    box_is_inside(first, second)
  } else {
    box_is_inside(second, first)
  }

  first.bounds.meets_at_start(second.bounds, t)
  first.bounds.meets_at_start(second.box_of(0, 0), t)
}

pub proof fn nested_or_hit(touch: Touch, first: Outline, second: Outline, t: Instant) {
  require touch.is_of_interior(first, second), t.order(0, 1) == 0

  claim are_nested(first, second) or any hit: Hit { hit.happens(first, second, t, 0) }

  if not any hit: Hit { hit.happens(first, second, t, 0) } {
    prove every i in 0..first.corner_count() {
      is_clear_of(first, i, second)
        and every j in 0..second.corner_count() { are_apart(second, j, first, i) }
    } by {
      edge_is_clear(first, i, second, t)
    }

    prove every j in 0..second.corner_count() { is_clear_of(second, j, first) }

    // With no edges touching, every corner is wound around as often as the one that's inside.
    if touch.first is :corner(i) { all_follow(first, i, second) }
    if touch.second is :corner(j) { all_follow(second, j, first) }
  }
}

spec fn is_clear_of(inner: Outline, i: Int, outer: Outline) -> Bool {
  every j in 0..outer.corner_count() { are_apart(inner, i, outer, j) }
}

spec fn are_apart(one: Outline, i: Int, other: Outline, j: Int) -> Bool {
  not do_touch(
    one.corner(i).from,
    one.edge_end(i).from,
    other.corner(j).from,
    other.edge_end(j).from,
  )
}

// Whether two edges that stay where they are have a point in common.
spec fn do_touch(p: Position, q: Position, a: Position, b: Position) -> Bool {
  opaque

  lies_on(p, a, b)
    or lies_on(q, a, b)
    or lies_on(a, p, q)
    or lies_on(b, p, q)
    or do_cross(p, q, a, b)
}

spec fn lies_on(point: Position, start: Position, end: Position) -> Bool {
  leftness_of(point, start, end) == 0
    and min(start.x, end.x) <= point.x <= max(start.x, end.x)
    and min(start.y, end.y) <= point.y <= max(start.y, end.y)
}

spec fn do_cross(p: Position, q: Position, a: Position, b: Position) -> Bool {
  product_sign(signum(leftness_of(p, a, b)), signum(leftness_of(q, a, b))) < 0
    and product_sign(signum(leftness_of(a, p, q)), signum(leftness_of(b, p, q))) < 0
}

proof fn edge_is_clear(first: Outline, i: Int, second: Outline, t: Instant) {
  require first.has(i), t.order(0, 1) == 0, not any hit: Hit { hit.happens(first, second, t, 0) }

  claim every j in 0..second.corner_count() {
    are_apart(first, i, second, j) and are_apart(second, j, first, i)
  } by {
    has_no_hit(first, i, second, j, t)
    has_no_hit(first, first.after(i), second, j, t)
    has_no_hit(first, i, second, second.after(j), t)
  }
}

proof fn has_no_hit(first: Outline, i: Int, second: Outline, j: Int, t: Instant) {
  spec (p, q, a, b) = (first.corner(i), first.edge_end(i), second.corner(j), second.edge_end(j))

  require first.has(i), second.has(j), t.order(0, 1) == 0
  require not any hit: Hit { hit.happens(first, second, t, 0) }

  claim not lies_on(p.from, a.from, b.from) and not lies_on(a.from, p.from, q.from)
  claim not do_cross(p.from, q.from, a.from, b.from)

  t.passes(0, 1, 1, 1)
  unfold Hit { first: i, second: j, way: :crossing }.happens(first, second, t, 0)
  unfold Hit { first: i, second: j, way: :second_corner }.happens(first, second, t, 0)
  prove not Hit { first: i, second: j, way: :first_corner }.happens(first, second, t, 0)
  starts_on_edge(p, a, b, t)
  starts_on_edge(q, a, b, t)
  starts_on_edge(a, p, q, t)
  starts_on_edge(b, p, q, t)
}

proof fn starts_on_edge(point: Motion, start: Motion, end: Motion, t: Instant) {
  require t.order(0, 1) == 0

  claim t.sign_of(leftness(point, start, end))
    == signum(leftness_of(point.from, start.from, end.from))
  claim is_on_edge(point, start, end, t) == lies_on(point.from, start.from, end.from)

  unfold is_on_edge(point, start, end, t)
  t.starts_with(offset_x(point, start))
  t.starts_with(offset_y(point, start))
  t.starts_with(offset_y(point, end))
}

proof fn all_follow(inner: Outline, corner: Int, outer: Outline) {
  require inner.has(corner), outer.surrounds(inner.corner(corner).from)
  require every i in 0..inner.corner_count() { is_clear_of(inner, i, outer) }

  claim is_all_inside(inner, outer)

  winds_as_first(inner, corner, outer)
  prove every i in 0..inner.corner_count() { outer.surrounds(inner.corner(i).from) } by {
    winds_as_first(inner, i, outer)
  }
}

proof fn winds_as_first(inner: Outline, corner: Int, outer: Outline) {
  require inner.has(corner), outer.form is :solid
  require every i in 0..inner.corner_count() { is_clear_of(inner, i, outer) }
  decreases corner

  claim outer.winding(inner.corner(corner).from) == outer.winding(inner.corner(0).from)

  if corner > 0 {
    winds_as_first(inner, corner - 1, outer)
    turns_alike(inner, corner - 1, outer, outer.corner_count())
  }
}

// The turns about an edge's two ends differ by how often the outline has entered the strip to the
// right of the edge. It closes, so it leaves that strip as often.
proof fn turns_alike(inner: Outline, i: Int, outer: Outline, edges: Int) {
  spec (p, q) = (inner.corner(i).from, inner.edge_end(i).from)
  spec reached = if edges == 0 { outer.corner(0) } else { outer.edge_end(edges - 1) }

  require is_clear_of(inner, i, outer), 0 <= edges <= outer.corner_count()
  decreases edges

  claim outer.turns_before(p, edges) - outer.turns_before(q, edges)
    == strip(reached.from, p, q) - strip(outer.corner(0).from, p, q)

  if edges > 0 {
    turns_alike(inner, i, outer, edges - 1)
    turns_by_strip(p, q, outer.corner(edges - 1).from, outer.edge_end(edges - 1).from)
  }
}

// This is 1 to the right of an edge that goes up, -1 to the right of one that goes down, and
// else 0.
spec fn strip(point: Position, p: Position, q: Position) -> Int {
  if p.y < point.y <= q.y and leftness_of(point, p, q) < 0 { return 1 }
  if q.y < point.y <= p.y and leftness_of(point, p, q) > 0 { -1 } else { 0 }
}

proof fn turns_by_strip(p: Position, q: Position, a: Position, b: Position) {
  require not do_touch(p, q, a, b)

  claim turn(p, a, b) - turn(q, a, b) == strip(b, p, q) - strip(a, p, q)

  (at_p, at_q) = (leftness_of(p, a, b), leftness_of(q, a, b))
  (at_a, at_b) = (leftness_of(a, p, q), leftness_of(b, p, q))
  balances(at_p, at_q, at_a, at_b, p.x, q.x, a.x, b.x)
  balances(at_p, at_q, at_a, at_b, p.y, q.y, a.y, b.y)
}

// The sign of one side of the balance, from the signs of the other's two terms.
spec fn is_balanced(w: Int, x: Int, u: Int, y: Int, v: Int, z: Int) -> Bool {
  adds_up(
    product_sign(signum(u), signum(y)),
    -product_sign(signum(v), signum(z)),
    product_sign(signum(w), signum(x)),
  )
}

// Where two lines cross is a weighted mean of either edge's ends. This is what that says about
// signs, along one axis and measured from each of the four ends.
proof fn balances(at_p: Int, at_q: Int, at_a: Int, at_b: Int, p: Int, q: Int, a: Int, b: Int) {
  require at_p - at_q == at_b - at_a, at_p * q - at_q * p == at_b * a - at_a * b

  claim is_balanced(at_p, q - p, at_b, a - p, at_a, b - p)
  claim is_balanced(at_q, q - p, at_b, a - q, at_a, b - q)
  claim is_balanced(at_a, a - b, at_p, q - a, at_q, p - a)
  claim is_balanced(at_b, a - b, at_p, q - b, at_q, p - b)

  balance(at_p, q - p, at_b, a - p, at_a, b - p)
  balance(at_q, q - p, at_b, a - q, at_a, b - q)
  balance(at_a, a - b, at_p, q - a, at_q, p - a)
}

proof fn balance(w: Int, x: Int, u: Int, y: Int, v: Int, z: Int) {
  require w * x == u * y - v * z

  claim is_balanced(w, x, u, y, v, z)
}
