// Proofs that a placing can be searched as a move, and that the start is a safe place to stay.

part of stops

proof fn counts_by_step(time: Time, step: Int, steps: Int, before: Int) {
  require steps > 0, time.order(before, steps) <= 0, time.order(before - 1, steps) > 0

  claim (time.order(step, steps) > 0) == (step < before)
  claim (time.order(step + max_steps_back, steps) > 0) == (step + max_steps_back < before)

  is_before_by_step(time.instant(), step, steps, before)
  is_before_by_step(time.instant(), step + max_steps_back, steps, before)
}

proof fn is_before_by_step(t: Instant, step: Int, steps: Int, before: Int) {
  require steps > 0, t.order(before, steps) <= 0, t.order(before - 1, steps) > 0

  claim (t.order(step, steps) > 0) == (step < before)

  t.passes(if step < before { before - 1 } else { before }, steps, step, steps)
}

// Whether a point is between where its corner starts and ends, along each axis.
spec fn is_between(point: Point, corner: Motion) -> Bool {
  Motion { from, to } = corner
  min(from.x, to.x) <= point.x <= max(from.x, to.x)
    and min(from.y, to.y) <= point.y <= max(from.y, to.y)
}

// A placing's margin fits if the whole move's does.
proof fn Placing.corners_fit(self, mover: Outline, corners: [Point], gap: Gap) {
  require @gives(mover, corners), mover.fits(gap)

  claim all_fit(corners, gap)

  prove every i in 0..corners.size { is_between(corners[i], mover.corner(i)) } by {
    Motion { from, to } = mover.corner(i)

    // Each axis is rounded by itself.
    @rounds_between(corners[i].x, from.x, to.x, @rounding.x_up)
    @rounds_between(corners[i].y, from.y, to.y, @rounding.y_up)
  }
}

proof fn Placing.rounds_between(self, whole: Int, from: Int, to: Int, rounds_up: Bool) {
  require @rounds_to(whole, from, to, rounds_up)

  claim min(from, to) <= whole <= max(from, to)
}

// Corners that go alike are rounded alike.
proof fn Placing.slides_alike(self, mover: Outline, corners: [Point]) {
  require @gives(mover, corners), only_slides(mover)

  claim keeps_shape(corners, mover)

  first = mover.corner(0)
  prove every i in 0..corners.size {
    corners[i].x - mover.corner(i).from.x == corners[0].x - first.from.x
      and corners[i].y - mover.corner(i).from.y == corners[0].y - first.from.y
  }
}

proof fn Placing.shows_blocked(
  self,
  mover: Outline,
  corners: [Point],
  obstacles: [Outline],
  gap: Gap,
) {
  require @gives(mover, corners), is_blocked_to(corners, mover, obstacles, gap)

  claim @is_blocked(mover, obstacles, gap)
}

// If the first approach is after time zero, nothing is near the start, and nothing comes to be.
proof fn start_is_clear(
  mover: Outline,
  starts: [Point],
  obstacles: [Outline],
  gap: Gap,
  approach: (Size, Contact)?,
) {
  require are_starts(starts, mover), every obstacle in obstacles { not obstacle.moves() }
  require is_first_approach(approach, mover, obstacles, gap)
  require approach is not none, not starts_within_gap(approach)

  claim is_clear_to(starts, mover, obstacles, gap)

  prove every still: Outline {
    if is_move_to(still, starts, mover) { stays_clear(still, obstacles, gap) }
  } by {
    prove every index in 0..obstacles.size {
      comes_first(none, still, obstacles[index], index, gap)
    } by {
      stays_apart(still, mover, obstacles[index], gap, index, approach)
    }
  }
}

proof fn stays_apart(
  still: Outline,
  mover: Outline,
  obstacle: Outline,
  gap: Gap,
  index: Int,
  approach: (Size, Contact)?,
) {
  require starts_like(still, mover), not still.moves(), not obstacle.moves()
  require comes_first(approach, mover, obstacle, index, gap)
  require approach is not none, not starts_within_gap(approach)

  claim comes_first(none, still, obstacle, index, gap)

  zero = Time.zero().instant()
  prove every touch: Touch {
    every t: Instant { not touch.is_true(still, obstacle, t, gap) }
  } by {
    never_happens(touch, still, mover, obstacle, zero, gap)
  }
}

proof fn never_happens(
  touch: Touch,
  still: Outline,
  mover: Outline,
  obstacle: Outline,
  zero: Instant,
  gap: Gap,
) {
  require starts_like(still, mover), not still.moves(), not obstacle.moves(), zero.order(0, 1) == 0
  require not touch.is_true(mover, obstacle, zero, gap)

  claim every t: Instant { not touch.is_true(still, obstacle, t, gap) } by {
    zero.passes(0, 1, 1, 1)
    if touch.is_of_edges(still, obstacle, t, gap) {
      edges_start_alike(touch, still, mover, obstacle, t, zero, gap)
    }

    if touch.second is :corner(j) {
      winds_alike(still, mover, obstacle.corner(j).from, mover.corner_count())
    }
  }
}

proof fn edges_start_alike(
  touch: Touch,
  still: Outline,
  mover: Outline,
  obstacle: Outline,
  t: Instant,
  zero: Instant,
  gap: Gap,
) {
  require starts_like(still, mover), not still.moves(), not obstacle.moves(), zero.order(0, 1) == 0
  require touch.is_of_edges(still, obstacle, t, gap)

  claim touch.is_of_edges(mover, obstacle, zero, gap)

  Hit { first: i, second: j, .. } = touch.hit()
  (a, b, c, d) = (still.corner(i), still.edge_end(i), obstacle.corner(j), obstacle.edge_end(j))
  (p, q) = (mover.corner(i), mover.edge_end(i))
  prove still.has(i) and obstacle.has(j)
  corner_starts_alike(a, c, d, t, p, c, d, zero, gap)
  corner_starts_alike(b, c, d, t, q, c, d, zero, gap)
  corner_starts_alike(c, a, b, t, c, p, q, zero, gap)
  corner_starts_alike(d, a, b, t, d, p, q, zero, gap)
}

// A still corner and edge are always as they'd be at the start of any move from there.
proof fn corner_starts_alike(
  point: Motion,
  start: Motion,
  end: Motion,
  t: Instant,
  p: Motion,
  a: Motion,
  b: Motion,
  zero: Instant,
  gap: Gap,
) {
  require point.from == point.to, start.from == start.to, end.from == end.to, zero.order(0, 1) == 0
  require p.from == point.from, a.from == start.from, b.from == end.from

  claim is_near_edge(point, start, end, t, gap) == is_near_edge(p, a, b, zero, gap)
  claim are_near(point, start, t, gap) == are_near(p, a, zero, gap)
  claim are_near(point, end, t, gap) == are_near(p, b, zero, gap)
  claim t.sign_of(leftness(point, start, end)) == zero.sign_of(leftness(p, a, b))

  is_near_at_start(point, start, end, t, p, a, b, zero, gap)
  near_at_start(point, start, t, gap)
  near_at_start(point, end, t, gap)
  t.keeps_start(leftness(point, start, end))
}

proof fn near_at_start(p: Motion, q: Motion, t: Instant, gap: Gap) {
  require t.order(0, 1) == 0 or (p.from == p.to and q.from == q.to)

  claim are_near(p, q, t, gap)
    == (max((q.from.x - p.from.x).abs(), (q.from.y - p.from.y).abs()) <= gap)

  t.keeps_start(less(offset_x(p, q), gap))
}
