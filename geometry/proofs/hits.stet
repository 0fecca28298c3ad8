// Proofs of what follows when a hit happens.

part of hits

// Any two boxes that hold its edges meet, once the first is widened.
pub proof fn Hit.joins_boxes(
  self,
  first: Outline,
  a: Bounds,
  second: Outline,
  b: Bounds,
  t: Instant,
  gap: Gap,
) {
  require @happens(first, second, t, gap),
    first.is_edge_in(@first, a),
    second.is_edge_in(@second, b)
  require a.fits(gap)

  claim a.widened(gap).meets_at(b, t) and b.meets_at(a.widened(gap), t)

  (p, q) = (first.corner(@first), first.edge_end(@first))
  (r, s) = (second.corner(@second), second.edge_end(@second))
  if @way is :crossing {
    a.meets_at_crossing(b, p, q, r, s, t)
    a.meets_widened(b, t, gap)
  } else {
    if @way is :first_corner { a.nears_at_corner(b, p, r, s, t, gap) }
    if @way is :second_corner { b.nears_at_corner(a, r, p, q, t, gap) }
    a.meets_if_widened(b, p, t, gap)
  }
}

// Edges that touch are within any gap.
pub proof fn Hit.is_within_gap(self, first: Outline, second: Outline, t: Instant, gap: Gap) {
  require @happens(first, second, t, 0)

  claim @happens(first, second, t, gap)

  (a, b) = (first.corner(@first), first.edge_end(@first))
  (c, d) = (second.corner(@second), second.edge_end(@second))
  squares.on_edge_is_near(a, c, d, t, gap)
}

// It happens at the same instant, however that's written.
pub proof fn Hit.happens_alike(self, first: Outline, second: Outline, t: Instant, same: Instant) {
  require @happens(first, second, t, 0), t.is_same(same)

  claim @happens(first, second, same, 0)

  (a, b) = (first.corner(@first), first.edge_end(@first))
  (c, d) = (second.corner(@second), second.edge_end(@second))
  unfold @happens(first, second, t, 0)
  t.shares_signs(same, line(1, -1))
  t.shares_signs(same, leftness(d, a, b))
  on_edge_alike(a, c, d, t, same)
  on_edge_alike(c, a, b, t, same)
}

proof fn on_edge_alike(point: Motion, start: Motion, end: Motion, t: Instant, same: Instant) {
  require t.is_same(same)

  claim t.sign_of(leftness(point, start, end)) == same.sign_of(leftness(point, start, end))
  claim is_on_edge(point, start, end, t) == is_on_edge(point, start, end, same)

  t.shares_signs(same, leftness(point, start, end))
}

proof fn Hit.crosses_at_start(self, first: Outline, second: Outline, t: Instant) {
  spec (a, b) = (first.corner(@first), first.edge_end(@first))
  spec (c, d) = (second.corner(@second), second.edge_end(@second))

  claim if t.order(0, 1) == 0 {
    are_crossed(a, b, c, d, t) == edges_cross(a.from, b.from, c.from, d.from)
  }

  if t.order(0, 1) == 0 { edges.crossing_at_start(a, b, c, d, t) }
}

proof fn near_both_ways(p: Motion, q: Motion, t: Instant, gap: Gap) {
  claim are_near(p, q, t, gap) == are_near(q, p, t, gap)

  t.scales(less(offset_x(p, q), gap), -1)
  t.scales(less(offset_y(p, q), gap), -1)
  t.scales(less(offset_x(p, q), -gap), -1)
  t.scales(less(offset_y(p, q), -gap), -1)
}

// The hit that answers for a touch between edges.
internal spec fn Touch.hit(self) -> Hit {
  way: Way = if @first is :corner(_) {
    :first_corner
  } else if @second is :corner(_) {
    :second_corner
  } else {
    :crossing
  }

  Hit { first: number_of(@first), second: number_of(@second), way }
}

spec fn number_of(feature: Feature) -> Size {
  match feature {
    :corner(i) | :edge(i) => Size.of(i) else 0
    :interior => 0
  }
}

internal proof fn Touch.has_hit(self, first: Outline, second: Outline, t: Instant, gap: Gap) {
  require @is_of_edges(first, second, t, gap), is_in_move(t)

  claim @hit().happens(first, second, t, gap)

  hit = @hit()
  squares.near_corner_is_near_edge(
    first.corner(hit.first),
    second.corner(hit.second),
    second.edge_end(hit.second),
    t,
    gap,
  )
}
