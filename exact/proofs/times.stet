// Proofs that the cheap bounds on a time give the true answers.

part of times

// A time is within the move, and only time zero has the tick 0.
pub proof fn Time.has_tick(self) {
  claim @order(0, 1) == signum(@tick) and @order(0, ticks_per_move) == signum(@tick)
  claim @order(1, 1) <= 0
  claim @order(@tick - 1, ticks_per_move) > 0

  @instant().passes(0, 1, 0, ticks_per_move)
  @instant().passes(@tick - 1, ticks_per_move, 0, 1)
  @instant().passes(@tick, ticks_per_move, 1, 1)
}

// A time is by a tick just if its own tick is.
pub proof fn Time.orders_by_tick(self, tick: Int) {
  claim (@order(tick, ticks_per_move) <= 0) == (@tick <= tick)

  @has_tick()
  @instant().passes(@tick, ticks_per_move, tick, ticks_per_move)
  @instant().passes(@tick - 1, ticks_per_move, tick, ticks_per_move)
}

proof fn roots_share_range(quadratic: Quadratic, t: Instant, limit: Tick) {
  claim every side: Side {
    if quadratic.root(side) is some(root) and root.instant().is_same(t) {
      is_up_to(root.instant(), limit) == is_up_to(t, limit)
    }
  }
}

proof fn Time.drifts(self, quadratic: Quadratic) {
  spec f = quadratic.polynomial()
  spec value = f.a * @tick * @tick + (f.b * @tick + f.c * ticks_per_move) * ticks_per_move
  spec drift = (2 * max(f.a, -f.a) + max(f.b, -f.b)) * ticks_per_move

  claim if value > drift or value < -drift { @instant().sign_of(f) == signum(value) }

  @has_tick()
  if value > drift { stays_positive(@instant(), f, @tick) }
  if value < -drift {
    stays_positive(@instant(), f.scaled(-1), @tick)
    @instant().scales(f, -1)
  }
}

proof fn stays_positive(t: Instant, f: Polynomial, tick: Tick) {
  spec value = f.a * tick * tick + (f.b * tick + f.c * ticks_per_move) * ticks_per_move
  spec drift = (2 * max(f.a, -f.a) + max(f.b, -f.b)) * ticks_per_move

  require is_up_to(t, tick), t.order(tick - 1, ticks_per_move) > 0, value > drift

  claim t.sign_of(f) > 0

  // The value falls by the time that's left until the tick, times the mean slope over that time.
  left = line(-ticks_per_move, tick)
  mean = line(f.a * ticks_per_move, f.a * tick + f.b * ticks_per_move)
  spare = line(0, drift).minus(mean)
  t.scales(line(ticks_per_move, -tick), -1)
  t.passes(tick, ticks_per_move, 1, 1)
  t.stays_above(spare)
  t.multiplies(left, spare)
  fall = left.times(spare).plus(line(ticks_per_move, 1 - tick).scaled(drift))
  t.combines(1, fall, 1, left.times(spare), drift, line(ticks_per_move, 1 - tick))
  t.shifts(ticks_per_move * ticks_per_move, f, 1, fall, value - drift)
}
