// Proofs that a tile's floats rule out no hit.

part of tiles

// An arm before it's rounded.
spec data Course { from: Whole, speed: Whole }
  where size_of(from.x) <= 1_000_000_000 and size_of(from.y) <= 1_000_000_000

spec fn course(base: Motion, tip: Motion) -> Course {
  (x, y) = (offset_x(base, tip), offset_y(base, tip))
  Course { from: Whole { x: i32(x.c), y: i32(y.c) }, speed: Whole { x: i32(x.b), y: i32(y.b) } }
}

spec fn Course.rounded(self) -> Arm { Arm { from: @from.rounded(), speed: @speed.rounded() } }
spec fn Course.x(self) -> Polynomial { line(@speed.x, @from.x) }
spec fn Course.y(self) -> Polynomial { line(@speed.y, @from.y) }
spec fn Course.is_still(self) -> Bool { @speed.x == 0 and @speed.y == 0 }

// Whether `to_start + s edge` is zero, for some s from 0 to 1.
spec fn Course.meets(self, edge: Course, t: Instant) -> Bool {
  opaque

  t.sign_of(@x().times(edge.y()).minus(@y().times(edge.x()))) == 0
    and product_sign(t.sign_of(@x()), t.sign_of(@x().plus(edge.x()))) <= 0
    and product_sign(t.sign_of(@y()), t.sign_of(@y().plus(edge.y()))) <= 0
}

// A point that's on an edge is a meeting, whichever way the offset and the edge both point.
proof fn on_edge_meets(point: Motion, start: Motion, end: Motion, t: Instant) {
  require is_on_edge(point, start, end, t)

  claim course(point, start).meets(course(start, end), t)
  claim course(start, point).meets(course(end, start), t)

  (u, edge) = (course(point, start), course(start, end))
  prove u.x() == offset_x(point, start) and u.x().plus(edge.x()) == offset_x(point, end)
  prove u.y() == offset_y(point, start) and u.y().plus(edge.y()) == offset_y(point, end)
  prove u.x().times(edge.y()).minus(u.y().times(edge.x())) == leftness(point, start, end)
  t.scales(offset_x(point, start), -1)
  t.scales(offset_y(point, start), -1)
  t.scales(offset_x(point, end), -1)
  t.scales(offset_y(point, end), -1)
}

proof fn root_is_gone_by(c: Int, b: Int, a: Int, t: Instant, tick: Tick, limit: Tick) {
  spec f = Polynomial { a: -a, b: -b, c }

  require t.sign_of(f) == 0, is_up_to(t, tick), tick <= limit

  claim is_gone_by(c, b, a, tick, limit)

  if c > 0 {
    (gone, mean) = (line(1, 0), line(a, b))
    most = b * ticks_per_move + max(a, 0) * limit
    spare = line(0, most).minus(mean.scaled(ticks_per_move))
    t.passes(tick, ticks_per_move, limit, ticks_per_move)
    t.multiplies(gone, mean)
    t.shifts(1, gone.times(mean), -1, f, c)
    if a > 0 {
      t.shifts(1, spare, -a, line(ticks_per_move, -limit), 0)
    } else {
      t.shifts(1, spare, -a * ticks_per_move, gone, 0)
    }

    t.shifts(ticks_per_move, mean, -1, spare, most)
    t.multiplies(gone, spare)
    reached = line(most, -c * ticks_per_move)
    t.combines(1, reached, 1, gone.times(spare), -ticks_per_move, f)
    t.shifts(
      ticks_per_move,
      reached,
      most,
      line(ticks_per_move, -tick),
      tick * most - c * ticks_per_move * ticks_per_move,
    )
  }
}

// The edge's ends aren't both to one side of the way that the point is going.
proof fn Course.meeting_spans_zero(self, edge: Course, t: Instant, limit: Tick) {
  spec (q, l, a) = (@speed.cross(@from), @speed.cross(edge.from), @speed.cross(edge.speed))

  require @meets(edge, t), is_up_to(t, limit)

  claim spans_zero(q, l, a, limit)

  crossed = @x().times(edge.y()).minus(@y().times(edge.x()))
  (end_x, end_y, far) = (@x().plus(edge.x()), @y().plus(edge.y()), line(a, q + l))
  t.multiplies(@x(), far)
  t.multiplies(@y(), far)
  t.combines(1, @x().times(far), q, end_x, @speed.x, crossed)
  t.combines(1, @y().times(far), q, end_y, @speed.y, crossed)
  t.combines(1, line(0, q), @speed.x, @y(), -@speed.y, @x())
  t.constant(q)
  t.shifts(1, far, a, line(1, 0), q + l)
  t.shifts(
    ticks_per_move,
    far,
    a,
    line(ticks_per_move, -limit),
    (q + l) * ticks_per_move + a * limit,
  )
}

proof fn Whole.weight_is_within(self, other: Whole) {
  claim 0 <= @weight(other) <= @size() * other.size()
  claim @weight(other) <= 8_000_000_000_000_000_000
  claim if max(size_of(other.x), size_of(other.y)) <= 1_000_000_000
      or max(size_of(@x), size_of(@y)) <= 1_000_000_000 {
    @weight(other) <= 4_000_000_000_000_000_000
  }

  sizes_multiply(@x, other.y)
  sizes_multiply(@y, other.x)
  prove size_of(@x) * size_of(other.x) >= 0 and size_of(@y) * size_of(other.y) >= 0
}

proof fn sizes_multiply(a: Int, b: Int) { claim size_of(a * b) == size_of(a) * size_of(b) }

// All that the proofs need to know of one cross product's float.
proof fn Whole.cross_is_close(self, other: Whole) {
  spec (x, weight) = (@rounded().cross(other.rounded()), @weight(other))

  claim 0 <= weight <= min(@size() * other.size(), 8_000_000_000_000_000_000)
  claim -weight <= @cross(other) <= weight
  claim is_close(x, @cross(other), heft(weight)) and is_close(-x, -@cross(other), heft(weight))
  claim if weight == 0 { x == 0.0 }

  cross_is_near(self, other)
  near_is_close(x, @cross(other), weight, cross_error)
}

proof fn Course.way_to_line_passes(
  self,
  edge: Course,
  is_rigid: Bool,
  t: Instant,
  tick: Tick,
  limit: Tick,
) {
  spec found = way_to_line(@rounded(), edge.rounded(), is_rigid, limit)

  require @meets(edge, t), is_up_to(t, tick), tick <= limit, not is_rigid or edge.is_still()

  claim is_in_reach(found.0, found.1, tick)

  (p, v, e, w) = (@from, @speed, edge.from, edge.speed)
  (c, b, a) = (p.cross(e), v.cross(e) + p.cross(w), v.cross(w))
  (weight_c, weight_b, weight_a) = (p.weight(e), v.weight(e) + p.weight(w), v.weight(w))
  (across, turning) = (v.rounded().cross(e.rounded()), p.rounded().cross(w.rounded()))
  (float_c, float_a) = (p.rounded().cross(e.rounded()), v.rounded().cross(w.rounded()))
  float_b = if is_rigid { across } else { across + turning }
  allowance = slack * @rounded().size() * edge.rounded().size_if(is_rigid)
  @rate_is_close(edge, is_rigid)
  p.cross_is_close(e)
  v.cross_is_close(w)
  @allows_for_cross(edge, is_rigid)
  f = Polynomial { a, b, c }
  t.scales(f, -1)
  root_is_gone_by(c, -b, -a, t, tick, limit)
  root_is_gone_by(-c, b, a, t, tick, limit)
  either_sign_is_in_reach(
    float_c, float_b, float_a, c, b, a, weight_c, weight_b, weight_a, allowance, is_rigid, tick,
    limit,
  )
}

proof fn either_sign_is_in_reach(
  float_c: F32,
  float_b: F32,
  float_a: F32,
  c: Int,
  b: Int,
  a: Int,
  weight_c: Weight,
  weight_b: Weight,
  weight_a: Weight,
  allowance: F32,
  is_rigid: Bool,
  tick: Tick,
  limit: Tick,
) {
  spec hefts = (heft(weight_c), heft(weight_b), heft(weight_a))
  spec inward_a = if float_c < 0.0 { float_a } else { -float_a }
  spec inward_b = if float_c < 0.0 { float_b } else { -float_b }
  spec raw = if is_rigid { inward_b } else { inward_b + greater(inward_a, 0.0) * horizon(limit) }

  require is_close(float_c, c, hefts.0),
    is_close(-float_c, -c, hefts.0),
    weight_c > 0 or float_c == 0.0
  require is_close(float_b, b, hefts.1),
    is_close(-float_b, -b, hefts.1),
    weight_b > 0 or float_b == 0.0
  require is_close(float_a, a, hefts.2),
    is_close(-float_a, -a, hefts.2),
    weight_a > 0 or float_a == 0.0
  require 0.0 <= allowance <= 1e15
  require weight_c + weight_b + weight_a == 0 or is_allowance(allowance, hefts.0, hefts.1, hefts.2)
  require is_gone_by(c, -b, -a, tick, limit), is_gone_by(-c, b, a, tick, limit)
  require tick <= limit, not is_rigid or a == 0

  claim is_in_reach(float_c.abs() - allowance, greater(raw, 0.5), tick)

  if weight_c + weight_b + weight_a == 0 {
    prove 0.0 <= horizon(limit) <= 1.00001 by { cases limit == 0 }
    prove greater(inward_a, 0.0) * horizon(limit) == 0.0
    prove raw == 0.0
    prove -1e20 <= float_c.abs() - allowance <= 0.0
  } else if float_c < 0.0 {
    prove identical(float_c.abs(), -float_c)
    cross_is_in_reach(
      float_c.abs(),
      inward_b,
      inward_a,
      -c,
      b,
      a,
      hefts,
      allowance,
      is_rigid,
      tick,
      limit,
    )
  } else {
    prove float_c.abs() == float_c and F64(float_c.abs()) == F64(float_c)
    cross_is_in_reach(
      float_c.abs(),
      inward_b,
      inward_a,
      c,
      -b,
      -a,
      hefts,
      allowance,
      is_rigid,
      tick,
      limit,
    )
  }
}

proof fn Course.rate_is_close(self, edge: Course, is_rigid: Bool) {
  spec (p, v, e, w) = (@from, @speed, edge.from, edge.speed)
  spec (across, turning) = (v.rounded().cross(e.rounded()), p.rounded().cross(w.rounded()))
  spec x = if is_rigid { across } else { across + turning }
  spec (b, weight) = (v.cross(e) + p.cross(w), v.weight(e) + p.weight(w))

  require not is_rigid or edge.is_still()

  claim 0 <= weight <= 8_000_000_000_000_000_000
  claim is_close(x, b, heft(weight)) and is_close(-x, -b, heft(weight)) and (weight > 0 or x == 0.0)

  v.weight_is_within(e)
  p.weight_is_within(w)
  if is_rigid {
    v.cross_is_close(e)
  } else {
    cross_is_near(v, e)
    cross_is_near(p, w)
    sum_is_near(across, turning, v.cross(e), p.cross(w), v.weight(e), p.weight(w))
    near_is_close(x, b, weight, sum_error)
  }
}

// Whether an allowance is enough for these weights, or they're all zero and need none.
spec fn allows_for(allowance: F32, first: Weight, second: Weight, third: Weight) -> Bool {
  0.0 <= allowance <= 1e15
    and (first + second + third == 0
      or is_allowance(allowance, heft(first), heft(second), heft(third)))
}

proof fn Course.allows_for_cross(self, edge: Course, is_rigid: Bool) {
  spec (p, v, e, w) = (@from, @speed, edge.from, edge.speed)
  spec allowance = slack * @rounded().size() * edge.rounded().size_if(is_rigid)

  require not is_rigid or edge.is_still()

  claim allows_for(allowance, p.weight(e), v.weight(e) + p.weight(w), v.weight(w))

  @has_sizes(edge, is_rigid)
  p.weight_is_within(w)
  v.weight_is_within(e)
  allowance_is_enough(
    @rounded().size(),
    edge.rounded().size_if(is_rigid),
    p.size() + v.size(),
    e.size() + w.size(),
    p.weight(e),
    v.weight(e) + p.weight(w),
    v.weight(w),
  )
}

proof fn Course.has_sizes(self, edge: Course, is_rigid: Bool) {
  spec (p, v, e, w) = (@from, @speed, edge.from, edge.speed)

  require not is_rigid or edge.is_still()

  claim is_size(@rounded().size(), p.size() + v.size(), 0.99999)
  claim is_size(v.rounded().size(), v.size(), 0.99999)
  claim is_size(edge.rounded().size_if(is_rigid), e.size() + w.size(), 0.99999)
  claim is_size(
    p.rounded().size() + edge.rounded().size_if(is_rigid),
    p.size() + e.size() + w.size(),
    0.99999,
  )

  p.has_size()
  v.has_size()
  e.has_size()
  w.has_size()
  sizes_add(
    v.rounded().size(),
    p.rounded().size(),
    e.rounded().size(),
    v.size(),
    p.size(),
    e.size(),
  )
  sizes_add(
    e.rounded().size(),
    w.rounded().size(),
    p.rounded().size(),
    e.size(),
    w.size(),
    p.size(),
  )
  sizes_add(
    p.rounded().size(),
    e.rounded().size(),
    w.rounded().size(),
    p.size(),
    e.size(),
    w.size(),
  )
}

proof fn Course.sideways_passes(self, edge: Course, is_rigid: Bool, t: Instant, limit: Tick) {
  require @meets(edge, t), is_up_to(t, limit), not is_rigid or edge.is_still()

  claim sideways(@rounded(), edge.rounded(), is_rigid, limit) <= 0.0

  (p, v, e, w) = (@from, @speed, edge.from, edge.speed)
  (start, length, drift) =
    (v.rounded().cross(p.rounded()), v.rounded().cross(e.rounded()), v.rounded().cross(w.rounded()))
  reach = p.rounded().size() + edge.rounded().size_if(is_rigid)
  allowance = slack * v.rounded().size() * reach
  @meeting_spans_zero(edge, t, limit)
  @has_sizes(edge, is_rigid)
  v.cross_is_close(p)
  v.cross_is_close(e)
  v.cross_is_close(w)
  v.weight_is_within(p)
  v.weight_is_within(e)
  allowance_is_enough(
    v.rounded().size(),
    reach,
    v.size(),
    p.size() + e.size() + w.size(),
    v.weight(p),
    v.weight(e),
    v.weight(w),
  )
  prove not is_rigid or v.cross(w) == 0
  if v.weight(p) + v.weight(e) + v.weight(w) == 0 {
    nothing_misses(start, length, drift, allowance, limit)
  } else {
    hefts = (heft(v.weight(p)), heft(v.weight(e)), heft(v.weight(w)))
    span_passes(start, length, drift, v.cross(p), v.cross(e), v.cross(w), hefts, allowance, limit)
  }
}

proof fn nothing_misses(start: F32, length: F32, drift: F32, allowance: F32, limit: Tick) {
  require start == 0.0, length == 0.0, drift == 0.0, 0.0 <= allowance <= 1e15

  claim miss(start, length) - allowance <= 0.0
  claim miss(start, length) - (allowance + drift.abs() * horizon(limit)) <= 0.0
}

proof fn Course.meeting_passes(
  self,
  edge: Course,
  is_rigid: Bool,
  t: Instant,
  tick: Tick,
  limit: Tick,
) {
  spec found = meeting(@rounded(), edge.rounded(), is_rigid, limit)

  require @meets(edge, t), is_up_to(t, tick), tick <= limit, not is_rigid or edge.is_still()

  claim is_early(found.0, tick) and found.1 <= 0.0

  (distance, rate) = way_to_line(@rounded(), edge.rounded(), is_rigid, limit)
  t.passes(tick, ticks_per_move, limit, ticks_per_move)
  @way_to_line_passes(edge, is_rigid, t, tick, limit)
  @sideways_passes(edge, is_rigid, t, limit)
  reach_passes(distance, rate, tick, limit)
}

// Whether a tile holds the offsets between two leaves' corners, each rounded once.
pub spec fn Tile.is_of(self, first: Leaf, second: Leaf) -> Bool {
  opaque

  first.size == 5 and second.size == 5 and every k in 0..row_size { @has_lane(first, second, k) }
}

spec fn Tile.has_lane(self, first: Leaf, second: Leaf, k: Lane16) -> Bool {
  require first.size == 5, second.size == 5

  (a, b) = (first[k / 4].motion(), first[k / 4 + 1].motion())
  (c, d) = (second[k % 4].motion(), second[k % 4 + 1].motion())
  identical(@between(k), course(a, c).rounded())
    and identical(@first.at(k / 4), course(b, a).rounded())
    and identical(@second.at(k % 4), course(c, d).rounded())
    and (not @is_rigid or (course(b, a).is_still() and course(c, d).is_still()))
}

spec fn Tile.meeting_in(self, slot: Lane32, is_rigid: Bool, limit: Tick) -> (F32, F32) {
  opaque

  edge = if slot < row_size { @second.at(slot % 4) } else { @first.at(slot / 4 % 4) }
  meeting(@between(slot % row_size), edge, is_rigid, limit)
}

spec fn Meetings.has_slot(self, slot: Lane32, found: (F32, F32)) -> Bool {
  not (found.1 <= 0.0) or (has_bit(@possible, slot) and @keys[slot] == key_of(found.0, slot))
}

// Whether the corner that a slot stands for is on its edge.
pub spec fn is_meeting(first: Leaf, second: Leaf, slot: Lane32, t: Instant) -> Bool {
  require first.size == 5, second.size == 5

  (i, j) = (slot / 4 % 4, slot % 4)
  if slot < row_size {
    is_on_edge(first[i].motion(), second[j].motion(), second[j + 1].motion(), t)
  } else {
    is_on_edge(second[j].motion(), first[i].motion(), first[i + 1].motion(), t)
  }
}

// A meeting that happens by some tick is left in, and its key is within that tick.
pub proof fn Tile.keeps_meeting(
  self,
  first: Leaf,
  second: Leaf,
  slot: Lane32,
  t: Instant,
  tick: Tick,
  limit: Tick,
) {
  require first.size == 5, second.size == 5, @is_of(first, second)
  require is_meeting(first, second, slot, t), is_up_to(t, tick), tick <= limit

  claim has_bit(@meetings(limit).possible, slot) and is_within(@meetings(limit).keys[slot], tick)

  k = slot % row_size
  (a, b) = (first[k / 4].motion(), first[k / 4 + 1].motion())
  (c, d) = (second[k % 4].motion(), second[k % 4 + 1].motion())
  prove @has_lane(first, second, k)
  found = @meeting_in(slot, @is_rigid, limit)
  prove is_early(found.0, tick) and found.1 <= 0.0 by {
    if slot < row_size {
      // The first leaf's corner is on the second's edge, and otherwise it's the other way around.
      on_edge_meets(a, c, d, t)
      course(a, c).meeting_passes(course(c, d), @is_rigid, t, tick, limit)
    } else {
      on_edge_meets(c, a, b, t)
      course(a, c).meeting_passes(course(b, a), @is_rigid, t, tick, limit)
    }
  }

  early_key_is_within(found.0, slot, tick)
}

// And so are two edges that cross at the start.
pub proof fn Tile.keeps_crossing(self, first: Leaf, second: Leaf, k: Lane16, t: Instant) {
  spec (a, b) = (first[k / 4].motion(), first[k / 4 + 1].motion())
  spec (c, d) = (second[k % 4].motion(), second[k % 4 + 1].motion())

  require first.size == 5, second.size == 5, @is_of(first, second)
  require t.order(0, 1) == 0, are_crossed(a, b, c, d, t)

  claim has_bit(@possible_crossings(), k)

  (between, back, edge) = (course(a, c).from, course(b, a).from, course(c, d).from)
  crossing_spans_zero(a, b, c, d, t)
  crossing_passes(between, back, edge)
}

spec fn Whole.is_offset(self) -> Bool { max(size_of(@x), size_of(@y)) <= 1_000_000_000 }

spec fn is_strictly_spanned(start: Int, length: Int) -> Bool {
  product_sign(signum(start), signum(start + length)) < 0
}

proof fn crossing_spans_zero(a: Motion, b: Motion, c: Motion, d: Motion, t: Instant) {
  spec (between, first, second) = (course(a, c).from, course(b, a).from, course(c, d).from)

  require t.order(0, 1) == 0, are_crossed(a, b, c, d, t)

  claim is_strictly_spanned(between.cross(second), first.cross(second))
  claim is_strictly_spanned(between.cross(first), -first.cross(second))

  t.starts_with(leftness(a, c, d))
  t.starts_with(leftness(b, c, d))
  t.starts_with(leftness(c, a, b))
  t.starts_with(leftness(d, a, b))
  prove leftness(a, c, d).c == between.cross(second)
  prove leftness(b, c, d).c == between.cross(second) + first.cross(second)
  prove leftness(c, a, b).c == between.cross(first)
  prove leftness(d, a, b).c == between.cross(first) - first.cross(second)
}

proof fn crossing_passes(between: Whole, first: Whole, second: Whole) {
  require between.is_offset(), first.is_offset(), second.is_offset()
  require is_strictly_spanned(between.cross(second), first.cross(second))
  require is_strictly_spanned(between.cross(first), -first.cross(second))

  claim may_cross(between.rounded(), first.rounded(), second.rounded())

  (b, f, s) = (between.rounded(), first.rounded(), second.rounded())
  (reach, whole_reach) =
    (b.size() + f.size() + s.size(), between.size() + first.size() + second.size())
  (turn, turn_weight) = (first.cross(second), first.weight(second))
  between.has_size()
  first.has_size()
  second.has_size()
  sizes_add(f.size(), b.size(), s.size(), first.size(), between.size(), second.size())
  sizes_add(s.size(), b.size(), f.size(), second.size(), between.size(), first.size())
  between.cross_is_close(first)
  between.cross_is_close(second)
  first.cross_is_close(second)
  first.weight_is_within(second)
  allowance_is_enough(
    reach,
    s.size(),
    whole_reach,
    second.size(),
    between.weight(second),
    turn_weight,
    0,
  )
  allowance_is_enough(
    reach,
    f.size(),
    whole_reach,
    first.size(),
    between.weight(first),
    turn_weight,
    0,
  )
  hefts = (heft(between.weight(second)), heft(turn_weight), heft(0))
  span_passes(
    b.cross(s),
    f.cross(s),
    0.0,
    between.cross(second),
    turn,
    0,
    hefts,
    slack * reach * s.size(),
    0,
  )
  other_hefts = (heft(between.weight(first)), heft(turn_weight), heft(0))
  span_passes(
    b.cross(f),
    -f.cross(s),
    0.0,
    between.cross(first),
    -turn,
    0,
    other_hefts,
    slack * reach * f.size(),
    0,
  )
}
