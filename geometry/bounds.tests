import random
import ../tests/helpers { corner_of, Grid, moving, random_motion, still }
import ./motions { Motion }

fn around(p: Motion, q: Motion) -> Bounds { Bounds.of(corner_of(p)).union(Bounds.of(corner_of(q))) }

fn square(x: Int, y: Int, to_x: Int, to_y: Int) -> Bounds {
  around(moving(x, y, to_x, to_y), moving(x + 2, y + 2, to_x + 2, to_y + 2))
}

test "boxes that brush corners for an instant are found, at that instant" {
  entry = square(0, 0, 0, 0).entry(square(0, 4, 4, 0)) else panic("they meet")
  expect 2 * entry.distance == entry.speed
  expect square(0, 0, 0, 0).entry(square(0, 5, 5, 0)) is none
}

test "boxes that travel together never meet, though they cover the same ground" {
  expect square(0, 0, 100, 0).entry(square(3, 0, 103, 0)) is none
}

test "a union holds both of its parts" {
  expect square(0, 0, 0, 0).union(square(5, -1, 5, -1)) == around(still(0, 2), still(7, -1))
}

// Where a side is after some of 840 steps, times 840. A separation on the tiny grid changes by at
// most 8, so it can only close or open at a whole step.
fn at_step(from: Int, to: Int, step: Int) -> Int { from * (840 - step) + to * step }

fn is_clear_of(a: Bounds, b: Bounds, step: Int) -> Bool {
  at_step(a.from.right(), a.to.right(), step) < at_step(b.from.left(), b.to.left(), step)
    or at_step(a.from.top(), a.to.top(), step) < at_step(b.from.bottom(), b.to.bottom(), step)
}

test "the entry is the first step at which the boxes overlap" (seed: u64) {
  var rng = random.new(seed)
  for _ in 0..10 {
    a = around(random_motion(edit rng, :tiny), random_motion(edit rng, :tiny))
    b = around(random_motion(edit rng, :tiny), random_motion(edit rng, :tiny))
    var step = 0
    while step <= 840 and (is_clear_of(a, b, step) or is_clear_of(b, a, step)) { step += 1 }
    if a.entry(b) is some(entry) {
      expect entry.distance * 840 == step * entry.speed
    } else {
      expect step == 841
    }
  }
}

test "the earliest entry is just before the exact one" (seed: u64, grid: Grid) {
  var rng = random.new(seed)
  for _ in 0..50 {
    a = around(random_motion(edit rng, grid), random_motion(edit rng, grid))
    b = around(random_motion(edit rng, grid), random_motion(edit rng, grid))
    earliest = F64(a.earliest_entries([b])[0])
    if a.entry(b) is some(entry) {
      exact = F64(entry.distance) / F64(entry.speed)
      expect exact * 0.99999 <= earliest <= exact
    } else if grid is :tiny {
      expect earliest > 1.0
    }
  }
}

test "nothing meets an empty box, even as it grows to the limits" {
  far = max_coordinate
  start = each(-far, 0, far)
  growing = around(moving(start, start, -far, -far), moving(start, start, far, far))
  expect growing.earliest_entries([Bounds.empty()])[0] > 1.001
  expect around(still(-far, -far), still(far, far)).earliest_entries([Bounds.empty()])[0] > 1.5
}

test "a probe's entry into a still box is just before the exact one" (seed: u64, grid: Grid) {
  var rng = random.new(seed)
  for _ in 0..50 {
    a = around(random_motion(edit rng, grid), random_motion(edit rng, grid))
    b = around(random_motion(edit rng, grid), random_motion(edit rng, grid)).from
    earliest = F64(Probe(a).earliest_entry(b))
    if a.entry(Bounds.still(b)) is some(entry) {
      exact = F64(entry.distance) / F64(entry.speed)
      expect exact * 0.99999 <= earliest <= exact
    } else if grid is :tiny {
      expect earliest > 1.0
    }
  }
}

test "eight boxes are tested as each one is" (seed: u64, grid: Grid) {
  var rng = random.new(seed), boxes = List<Rectangle>()
  for _ in 0..9 {
    boxes.push(around(random_motion(edit rng, grid), random_motion(edit rng, grid)).to)
  }

  bits = boxes[8].meets_each(k => boxes[k])
  for k in 0..8 { expect (((bits >> k) & 1) == 1) == boxes[8].meets(boxes[k]) }
}

test "a box that leaves by the least amount before the limit doesn't stay within" (seed: u64) {
  var rng = random.new(seed)
  far = max_coordinate
  for _ in 0..50 {
    (speed, limit) = (rng.between(1, 2 * far), rng.between(1, ticks_per_move))
    mover = Bounds.of(corner_of(moving(-far, 0, speed - far, 0)))
    reached = (speed * limit).ceil_div(ticks_per_move) - far
    expect not around(still(-far, 0), still(reached - 1, 0)).from.holds_until(mover, limit)
    roomy = around(still(-far, 0), still(min(reached + 2000, far), 0)).from
    expect roomy.holds_until(mover, limit) or reached + 2000 > far
  }
}
