// Proofs of what follows when a hit happens.

part of hits

// Any two boxes that hold its edges meet.
pub proof fn Hit.joins_boxes(
  self,
  first: Outline,
  a: Bounds,
  second: Outline,
  b: Bounds,
  t: Instant,
) {
  require @happens(first, second, t), first.is_edge_in(@first, a), second.is_edge_in(@second, b)

  claim a.meets_at(b, t) and b.meets_at(a, t)

  (p, q) = (first.corner(@first), first.edge_end(@first))
  (r, s) = (second.corner(@second), second.edge_end(@second))
  unfold @happens(first, second, t)
  if @way is :crossing { a.meets_at_crossing(b, p, q, r, s, t) }
  if @way is :first_corner { a.meets_at_corner(b, p, r, s, t) }
  if @way is :second_corner { b.meets_at_corner(a, r, p, q, t) }
  a.meets_both_ways(b, t)
}

// It happens at the same instant, however that's written.
pub proof fn Hit.happens_alike(self, first: Outline, second: Outline, t: Instant, same: Instant) {
  require @happens(first, second, t), t.is_same(same)

  claim @happens(first, second, same)

  (a, b) = (first.corner(@first), first.edge_end(@first))
  (c, d) = (second.corner(@second), second.edge_end(@second))
  unfold @happens(first, second, t)
  unfold @happens(first, second, same)
  t.shares_signs(same, line(1, 0))
  t.shares_signs(same, line(1, -1))
  t.shares_signs(same, leftness(b, c, d))
  t.shares_signs(same, leftness(d, a, b))
  on_edge_alike(a, c, d, t, same)
  on_edge_alike(c, a, b, t, same)
}

proof fn on_edge_alike(point: Motion, start: Motion, end: Motion, t: Instant, same: Instant) {
  require t.is_same(same)

  claim t.sign_of(leftness(point, start, end)) == same.sign_of(leftness(point, start, end))
  claim is_on_edge(point, start, end, t) == is_on_edge(point, start, end, same)

  unfold is_on_edge(point, start, end, t)
  unfold is_on_edge(point, start, end, same)
  t.shares_signs(same, leftness(point, start, end))
  t.shares_signs(same, gap_x(point, start))
  t.shares_signs(same, gap_x(point, end))
  t.shares_signs(same, gap_y(point, start))
  t.shares_signs(same, gap_y(point, end))
}

proof fn Hit.crosses_at_start(self, first: Outline, second: Outline, t: Instant) {
  spec (a, b) = (first.corner(@first), first.edge_end(@first))
  spec (c, d) = (second.corner(@second), second.edge_end(@second))

  claim if t.order(0, 1) == 0 {
    are_crossed(a, b, c, d, t) == edges_cross(a.from, b.from, c.from, d.from)
  }

  if t.order(0, 1) == 0 { edges.crossing_at_start(a, b, c, d, t) }
}

proof fn together_both_ways(p: Motion, q: Motion, t: Instant) {
  claim are_together(p, q, t) == are_together(q, p, t)

  prove gap_x(q, p) == gap_x(p, q).scaled(-1) and gap_y(q, p) == gap_y(p, q).scaled(-1)

  t.scales(gap_x(p, q), -1)
  t.scales(gap_y(p, q), -1)
}
