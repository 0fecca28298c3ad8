// Proofs that each of a tile's tests allows enough for its rounding. Each starts from what's true
// of the whole numbers when there's a hit.

part of tiles

// A cross product that starts at c, and falls no faster than b + a t, is gone by the tick.
spec fn is_gone_by(c: Int, b: Int, a: Int, tick: Int, limit: Int) -> Bool {
  c <= 0 or c * ticks_per_move * ticks_per_move <= tick * (b * ticks_per_move + max(a, 0) * limit)
}

// Zero is in the span from start to start + length, or a drift could take it there by the limit.
spec fn spans_zero(start: Int, length: Int, drift: Int, limit: Int) -> Bool {
  min(start, start + length) * ticks_per_move <= size_of(drift) * limit
    and max(start, start + length) * ticks_per_move >= -size_of(drift) * limit
}

// Whether the distance is covered by the tick at this rate, with a little to spare.
spec fn is_in_reach(distance: F32, rate: F32, tick: Tick) -> Bool {
  -1e20 <= distance <= 1e20
    and 0.5 <= rate <= 1e20
    and (distance <= 0.0
      or (tick >= 1 and F64(distance) * F64(ticks_per_move) <= F64(rate) * F64(tick) * 0.99999986))
}

proof fn reach_passes(distance: F32, rate: F32, tick: Tick, limit: Tick) {
  require is_in_reach(distance, rate, tick), tick <= limit

  claim is_early(distance / rate, tick)
  claim distance - rate * horizon(limit) <= 0.0
}

proof fn stays_below(x: F32, y: F32) {
  require x <= y, x.abs() <= 1e21, y.abs() <= 1e21

  claim x - y <= 0.0
}

proof fn distance_is_in_reach(
  distance: F32,
  rate: F32,
  c: Weight,
  b: Int,
  a: Weight,
  weight: F64,
  tick: Tick,
  limit: Tick,
) {
  require 0.0 < distance <= 1e20, 0.5 <= rate <= 1e20, 1e-3 <= weight <= 1e21, tick <= limit
  require -8_000_000_000_000_000_000 <= b <= 8_000_000_000_000_000_000,
    is_gone_by(c, b, a, tick, limit)
  require F64(b).abs() + gain(a, limit) <= 1.001 * weight, F64(c) <= weight
  require F64(distance) <= F64(c) - 5.5e-7 * weight
  require F64(rate) >= F64(b) + gain(a, limit) - 3.95e-7 * weight

  claim is_in_reach(distance, rate, tick)

  most = F64(b) + gain(a, limit) + 1e-9 * weight
  rate_is_enough(c, b, a, weight, tick, limit)

  slack_is_enough(distance, rate, F64(c), most, weight, tick)
}

proof fn rate_is_enough(c: Weight, b: Int, a: Weight, weight: F64, tick: Tick, limit: Tick) {
  spec most = F64(b) + gain(a, limit) + 1e-9 * weight

  require c >= 1, 1 <= tick <= limit, 1e-3 <= weight <= 1e21
  require -8_000_000_000_000_000_000 <= b <= 8_000_000_000_000_000_000,
    is_gone_by(c, b, a, tick, limit)
  require F64(b).abs() + gain(a, limit) <= 1.001 * weight

  claim most >= 0.0 and F64(c) * F64(ticks_per_move) <= most * F64(tick) * 1.000000001

  prove b * ticks_per_move + a * limit >= 1
  prove most >= 0.0 by { cases b >= 0, a == 0 }
  if b >= 0 {
    prove F64(c) * F64(ticks_per_move) <= (F64(b) + gain(a, limit)) * F64(tick) * 1.0000000001 by {
      cases b == 0, a == 0
    }
  } else {
    gain_outruns(c, -b, a, tick, limit)
    prove F64(-b) >= -F64(b) * 0.99999999999
    rest_is_enough(F64(c), F64(b), F64(-b), gain(a, limit), weight, F64(tick))
  }
}

proof fn gain_outruns(c: Weight, loss: Weight, a: Weight, tick: Tick, limit: Tick) {
  require c >= 1, loss >= 1, a >= 1, 1 <= tick <= limit, is_gone_by(c, -loss, a, tick, limit)

  claim F64(c) * F64(ticks_per_move) + F64(loss) * F64(tick)
    <= gain(a, limit) * F64(tick) * 1.00000000001
}

proof fn rest_is_enough(c: F64, b: F64, loss: F64, gained: F64, weight: F64, tick: F64) {
  require 0.9 <= c <= 1e19,
    -1e19 <= b <= -0.9,
    -b * 0.99999999999 <= loss <= 1e19,
    0.9 <= tick <= 2e9
  require 1e-3 <= weight <= 1e21, 0.0 <= gained, b.abs() + gained <= 1.001 * weight
  require c * F64(ticks_per_move) + loss * tick <= gained * tick * 1.00000000001

  claim c * F64(ticks_per_move) <= (b + gained + 1e-9 * weight) * tick * 1.000000001
}

proof fn slack_is_enough(distance: F32, rate: F32, c: F64, most: F64, weight: F64, tick: Tick) {
  require 0.0 < distance <= 1e20, 0.5 <= rate <= 1e20, 1e-3 <= weight <= 1e21, tick >= 1
  require 0.0 <= c <= weight, 0.0 <= most <= 1.002 * weight
  require F64(distance) <= c - 5.5e-7 * weight, F64(rate) >= most - 4e-7 * weight
  require c * F64(ticks_per_move) <= most * F64(tick) * 1.000000001

  claim F64(distance) * F64(ticks_per_move) <= F64(rate) * F64(tick) * 0.99999986
}

proof fn distance_is_short(x: F32, c: Int, heft_c: F64, allowance: F32, weight: F64) {
  require is_close(x, c, heft_c), x >= 0.0, heft_c <= 1.0000001 * weight, 1e-3 <= weight <= 1e21
  require 0.0 <= allowance <= 1e15, F64(allowance) >= 9.4e-7 * weight, F64(c) <= weight

  claim -1e20 <= x - allowance <= 1e20
  claim if x - allowance > 0.0 { c >= 1 and F64(x - allowance) <= F64(c) - 5.5e-7 * weight }

  cases c >= 1
}

proof fn rate_is_close(x: F32, b: Int, heft_b: F64, y: F32, gained: F64, heft_a: F64, weight: F64) {
  require is_close(x, b, heft_b),
    1e-3 <= heft_a <= 1e20,
    heft_a + heft_b <= 1.0000001 * weight,
    weight <= 1e21
  require 0.0 <= gained <= 1.0001 * heft_a, 0.0 <= y <= 2e19, F64(y) >= gained - 3.3e-7 * heft_a

  claim F64(b).abs() + gained <= 1.001 * weight
  claim 0.5 <= greater(x + y, 0.5) <= 1e20
  claim F64(greater(x + y, 0.5)) >= F64(b) + gained - 3.95e-7 * weight by {
    cases b >= 0, x + y >= 0.0, F64(b) + gained >= 0.0
  }
}

// The first of a meeting's two tests. Each float has the sign that makes c's zero or more.
proof fn cross_is_in_reach(
  c_size: F32,
  inward_b: F32,
  inward_a: F32,
  c: Int,
  b: Int,
  a: Int,
  hefts: (F64, F64, F64),
  allowance: F32,
  is_rigid: Bool,
  tick: Tick,
  limit: Tick,
) {
  spec raw = if is_rigid { inward_b } else { inward_b + greater(inward_a, 0.0) * horizon(limit) }

  require c_size >= 0.0, is_close(c_size, c, hefts.0)
  require is_close(inward_b, b, hefts.1), is_close(inward_a, a, hefts.2)
  require is_allowance(allowance, hefts.0, hefts.1, hefts.2), is_gone_by(c, b, a, tick, limit)
  require tick <= limit, not is_rigid or a == 0

  claim is_in_reach(c_size - allowance, greater(raw, 0.5), tick)

  weight = hefts.0 + hefts.1 + hefts.2
  hefts_add(hefts.0, hefts.1, hefts.2)
  distance_is_short(c_size, c, hefts.0, allowance, weight)
  parts_are_close(inward_a, a, hefts.2)
  gain_is_close(greater(inward_a, 0.0), max(a, 0), hefts.2, limit)
  more = if is_rigid { 0.0 } else { greater(inward_a, 0.0) * horizon(limit) }
  if is_rigid { prove greater(inward_b + more, 0.5) == greater(raw, 0.5) }

  rate_is_close(inward_b, b, hefts.1, more, gain(max(a, 0), limit), hefts.2, weight)
  if c_size - allowance > 0.0 {
    distance_is_in_reach(
      c_size - allowance,
      greater(raw, 0.5),
      c,
      b,
      max(a, 0),
      weight,
      tick,
      limit,
    )
  }
}

proof fn hefts_add(x: F64, y: F64, z: F64) {
  spec sum = x + y + z

  require 1e-3 <= x <= 1e20, 1e-3 <= y <= 1e20, 1e-3 <= z <= 1e20

  claim 1e-3 <= sum <= 1e21 and x <= sum and z <= sum and x <= 1.0000001 * sum
  claim z + y <= 1.0000001 * sum and x + y <= 1.0000001 * sum
}

proof fn span_misses_little(
  start: F32,
  length: F32,
  q: Int,
  l: Int,
  hefts: (F64, F64),
  drift: Weight,
  weight: F64,
  limit: Tick,
) {
  require is_close(start, q, hefts.0), is_close(length, l, hefts.1), spans_zero(q, l, drift, limit)
  require hefts.0 + hefts.1 <= 1.0000001 * weight, 1e-3 <= weight <= 1e21
  require 0.0 <= gain(drift, limit) <= 1.0001 * weight
  require size_of(q) <= 4_000_000_000_000_000_000, size_of(l) <= 4_000_000_000_000_000_000

  claim miss(start, length).abs() <= 1e20
  claim F64(miss(start, length)) <= gain(drift, limit) + 5.35e-7 * weight

  gained = gain(drift, limit)
  most = gained + 3.3e-7 * weight
  within_gain(q, drift, limit)
  within_gain(q + l, drift, limit)
  start_is_within(start, q, hefts.0, hefts.1, gained, weight)
  end_is_within(start, length, q, l, hefts.0, hefts.1, gained, weight)
  span_is_bounded(start, length, hefts.0, hefts.1, gained, weight)
  miss_is_small(start, length, most, 1.00001 * weight)
  errors_add(miss(start, length), gained, weight)
}

proof fn within_gain(n: Int, drift: Weight, limit: Tick) {
  require size_of(n) <= 8_000_000_000_000_000_000

  claim if n * ticks_per_move <= drift * limit { F64(n) <= gain(drift, limit) * 1.000000001 }
  claim if n * ticks_per_move >= -drift * limit { F64(n) >= -gain(drift, limit) * 1.000000001 }
}

spec fn are_parts(first: F64, second: F64, gained: F64, weight: F64) -> Bool {
  1e-3 <= first <= 1e20
    and 1e-3 <= second <= 1e20
    and 1e-3 <= weight <= 1e21
    and first + second <= 1.0000001 * weight
    and 0.0 <= gained <= 1.0001 * weight
}

proof fn start_is_within(start: F32, q: Int, heft_q: F64, heft_l: F64, gained: F64, weight: F64) {
  require is_close(start, q, heft_q), are_parts(heft_q, heft_l, gained, weight)

  claim if F64(q) <= gained * 1.000000001 { F64(start) <= gained + 3.3e-7 * weight }
  claim if F64(q) >= -gained * 1.000000001 { F64(start) >= -(gained + 3.3e-7 * weight) }
}

proof fn end_is_within(
  start: F32,
  length: F32,
  q: Int,
  l: Int,
  heft_q: F64,
  heft_l: F64,
  gained: F64,
  weight: F64,
) {
  spec end = F64(start) + F64(length)

  require is_close(start, q, heft_q),
    is_close(length, l, heft_l),
    are_parts(heft_q, heft_l, gained, weight)
  require size_of(q) <= 4_000_000_000_000_000_000, size_of(l) <= 4_000_000_000_000_000_000

  claim if F64(q + l) <= gained * 1.000000001 { end <= gained + 3.3e-7 * weight } by {
    cases q >= 0, l >= 0, q + l >= 0, end >= 0.0
  }

  claim if F64(q + l) >= -gained * 1.000000001 { end >= -(gained + 3.3e-7 * weight) } by {
    cases q >= 0, l >= 0, q + l >= 0, end >= 0.0
  }
}

proof fn span_is_bounded(
  start: F32,
  length: F32,
  heft_q: F64,
  heft_l: F64,
  gained: F64,
  weight: F64,
) {
  require are_parts(heft_q, heft_l, gained, weight)
  require -heft_q <= F64(start) <= heft_q, -heft_l <= F64(length) <= heft_l

  claim F64(start).abs() + F64(length).abs() <= 1.00001 * weight
  claim 0.0 <= gained + 3.3e-7 * weight <= 2.0 * (1.00001 * weight)
  claim 1e-3 <= 1.00001 * weight <= 2e21
}

proof fn errors_add(missed: F32, gained: F64, weight: F64) {
  require 1e-3 <= weight <= 1e21, 0.0 <= gained <= 1.0001 * weight, missed.abs() <= 1e20
  require F64(missed) <= gained + 3.3e-7 * weight + 2e-7 * (1.00001 * weight)

  claim F64(missed) <= gained + 5.35e-7 * weight
}

// The second of a meeting's two tests, which is also each of a crossing's.
proof fn span_passes(
  start: F32,
  length: F32,
  drift: F32,
  q: Int,
  l: Int,
  a: Int,
  hefts: (F64, F64, F64),
  allowance: F32,
  limit: Tick,
) {
  require is_close(start, q, hefts.0), is_close(length, l, hefts.1), is_close(drift, a, hefts.2)
  require is_allowance(allowance, hefts.0, hefts.1, hefts.2), spans_zero(q, l, a, limit)
  require size_of(q) <= 4_000_000_000_000_000_000, size_of(l) <= 4_000_000_000_000_000_000

  claim miss(start, length) - (allowance + drift.abs() * horizon(limit)) <= 0.0
  claim if a == 0 {
    miss(start, length) <= allowance and miss(start, length) - allowance <= 0.0
  }

  weight = hefts.0 + hefts.1 + hefts.2
  gained = gain(size_of(a), limit)
  hefts_add(hefts.0, hefts.1, hefts.2)
  parts_are_close(drift, a, hefts.2)
  gain_is_close(drift.abs(), size_of(a), hefts.2, limit)
  gain_is_within(gained, hefts.2, weight)
  span_misses_little(start, length, q, l, (hefts.0, hefts.1), size_of(a), weight, limit)
  leeway_is_enough(
    miss(start, length),
    allowance,
    drift.abs() * horizon(limit),
    gained,
    hefts.2,
    weight,
  )
  stays_below(miss(start, length), allowance + drift.abs() * horizon(limit))
}

proof fn gain_is_within(gained: F64, heft_a: F64, weight: F64) {
  require 1e-3 <= heft_a <= weight <= 1e21, gained <= 1.0001 * heft_a

  claim gained <= 1.0001 * weight
}

proof fn leeway_is_enough(
  missed: F32,
  allowance: F32,
  y: F32,
  gained: F64,
  heft_a: F64,
  weight: F64,
) {
  require 1e-3 <= heft_a <= weight <= 1e21, 0.0 <= gained <= 1.0001 * weight, missed.abs() <= 1e20
  require 0.0 <= allowance <= 1e15, F64(allowance) >= 9.4e-7 * weight
  require 0.0 <= y <= 2e19,
    F64(y) >= gained - 3.3e-7 * heft_a,
    F64(missed) <= gained + 5.35e-7 * weight

  claim missed <= allowance + y and (allowance + y).abs() <= 1e21
  claim if gained == 0.0 { missed <= allowance }
}
