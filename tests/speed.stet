// Checks that moves along a sloping rail, where boxes don't help, end in good time. Each limit is
// on CPU time, or on a ratio of two times, so that a busy machine doesn't break it.
// test/speed.sh builds this and runs it.

import contact { Form, Outline, Point, Refusal, Stop, Time }
import random
import tasks
import ../bench/rails { rail, sloping }

fn check(is_right: Bool, what: Str) {
  if not is_right { panic("wrong: {what}") }
}

fn check_time(
  what: Str,
  limit: Duration,
  is_right: concurrent fn() -> Bool fails contact.GapRefusal,
) {
  began = Clock.monotonic()
  answer = tasks.isolated(tasks.Limits { cpu: :total(limit) }, () => is_right()) catch _ {
    Log.line("{what}: not done in {limit}")
    panic("too slow")
  }

  Console.print("{what}: {Clock.monotonic() - began} of {limit}")
  check(answer, what)
}

// The best of three, since the machine's other work comes and goes.
fn time_of_approach(mover: Outline, obstacles: [Outline], gap: Int) -> Duration {
  var best = forever
  for _ in 0..3 {
    began = Clock.monotonic()
    _ = contact.first_approach(mover, obstacles, gap)
    best = min(best, Clock.monotonic() - began)
  }

  best
}

fn wall(x: Int, y: Int, to_x: Int, to_y: Int) -> Outline {
  Outline.still([Point { x, y }, Point { x: to_x, y: to_y }], :path)
}

// The exact move fits the slot, but every placing is within the gap of one of its sides.
fn check_slot() {
  mover = Outline(rail(500, 0, 0, sloping), rail(500, 500_001, 500_000, sloping), :path)
  scene = [
    Outline.still(rail(1000, 200, 0, sloping), :path),
    wall(994_000, 994_100, 997_000, 997_100),
    wall(994_101, 994_000, 997_101, 997_000),
    wall(996_800, 997_200, 997_200, 996_800),
  ]

  for digits in 0..256 {
    order = [digits / 64, digits / 16 % 4, digits / 4 % 4, digits % 4]
    if order.sorted() != [0, 1, 2, 3] { continue }

    obstacles = order.map(index => scene[index])
    check_time("a slot, in the order {order}", 5s, () => {
      stop = contact.find_stop(mover, obstacles, 50)
      (index, found) = stop.approach else return false
      order[index] == 3
        and found.time == Time.of(995_900, 1_000_001)
        and stop.corners == rail(500, 0, 0, sloping)
        and not stop.is_reshaped(mover)
    })
  }
}

// The rails are just within a gap of 100.
fn check_skim() {
  end = rail(6000, 6_000_000, 6_000_200, sloping)
  mover = Outline(rail(6000, 0, 200, sloping), end, :path)
  obstacles = [Outline.still(rail(12_000, 0, 0, sloping), :path)]
  limit = time_of_approach(mover, obstacles, 0) * 10
  for gap in [0, 50, 99] {
    check_time("a skim, with a gap of {gap}", limit, () => {
      contact.find_stop(mover, obstacles, gap) == Stop { corners: end, approach: none }
    })
  }

  check_time("a skim, with a gap of 100", limit, () => {
    contact.first_approach(mover, obstacles, 100)?.1.time == Time.zero()
  })
}

// Scenes are drawn along a line that goes one up for every few across. That may then be mirrored,
// or have its axes swapped.
data Slope { run: Int, x_sign: Int, y_sign: Int, is_steep: Bool }

fn Slope.new(edit rng: random.Rng) -> Slope {
  Slope {
    run: rng.between(1, 4),
    x_sign: 2 * rng.below(2) - 1,
    y_sign: 2 * rng.below(2) - 1,
    is_steep: rng.chance(0.5),
  }
}

// The point that's so far up the line, and then so far across from it.
fn Slope.point(self, up: Int, across: Int) -> Point {
  (x, y) = (@x_sign * (@run * up + across), @y_sign * up)
  if @is_steep { Point { x: y, y: x } } else { Point { x, y } }
}

fn Slope.line(self, corners: Size, start: Int, spacing: Int, across: Int) -> List<Point> {
  List.filled_by(corners, i => @point(start + spacing * i, across))
}

// How far across from the line a gap reaches.
fn Slope.reach(self, gap: Int) -> Int { gap * (@run + 1) }

// A mover drifts across by one unit, along a rail and into a slot that no whole position fits. It
// may stretch, the slot's sides may have many edges, and all the obstacles may be one outline. Its
// stop passes over 4000 placings, and mustn't take as long as a search of each would.
fn check_squeeze(seed: u64) {
  var rng = random.new(seed)
  (slope, gap, stretch) = (Slope(edit rng), [0, 1, 50][rng.below(3)], rng.below(2))
  from = slope.line(1000, 0, 1000, 0)
  mover = Outline(from, slope.line(1000, 1_000_000, 1000 + stretch, 1), :path)

  // The mouth has a lip on each side, so that no placing passes outside the slot.
  (mouth, spacing, reach) = (1_994_000, [10, 500, 3000][rng.below(3)], slope.reach(gap))
  pieces = [
    slope.line(mouth / 1000 + 1, 0, 1000, reach + 100),
    [slope.point(mouth, reach + 100)] + slope.line(3000 / spacing + 1, mouth, spacing, reach + 1),
    slope.line(3000 / spacing + 1, mouth + 3000, -spacing, -reach)
      + [slope.point(mouth, -reach - 100)],
  ]

  var obstacles: List<Outline> = [Outline.still(pieces.flat_map(piece => piece), :path)]
  if rng.chance(0.5) {
    lid = [slope.point(mouth + 3000, reach + 1), slope.point(mouth + 3000, -reach)]
    obstacles = pieces.map(piece => Outline.still(piece, :path)) + [Outline.still(lid, :path)]
    rng.shuffle(edit obstacles)
  }

  check_time("squeeze {seed}", 1s + time_of_approach(mover, obstacles, gap) * 100, () => {
    stop = contact.find_stop(mover, obstacles, gap)
    stop.corners == from and stop.approach is some((_, found)) and found.time.to_float() > 0.99
  })
}

// Puts each corner up to so much further across.
fn Slope.roughened(self, edit rng: random.Rng, corners: [Point], across: Int) -> List<Point> {
  corners.map(corner => {
    offset = @point(0, across * rng.below(101) / 100)
    Point { x: corner.x + offset.x, y: corner.y + offset.y }
  })
}

// A row of long teeth that lie along the line, one every 10,000 across it.
fn Slope.comb(self, teeth: Size, root: Int, tip: Int, across: Int) -> List<Point> {
  List.filled_by(4 * teeth, i => {
    @point(if i % 4 == 1 or i % 4 == 2 { tip } else { root }, across + i / 4 * 10_000 + i % 4 / 2)
  })
}

// A mover, and an obstacle that it may pass just one unit outside a gap.
data Skim { mover: Outline, obstacle: Outline }

// Either rail may be rough or closed, the mover may stretch and wobble, and the obstacle may come
// the other way.
fn rails(seed: u64, gap: Int) -> Skim {
  var rng = random.new(seed)
  slope = Slope(edit rng)
  (across, stretch) = (slope.reach(gap) + 1, rng.below(2))
  (wobble, roughness) = (300 * rng.below(2), -300 * rng.below(2))
  from = slope.roughened(edit rng, slope.line(3000, 0, 1000, across), wobble)
  to = slope.roughened(edit rng, slope.line(3000, 3_000_000, 1000 + stretch, across), wobble)
  ground = slope.roughened(edit rng, slope.line(6000, 0, 1000, 0), roughness)
  back = slope.point(-1_000_000 * rng.below(2), 0)
  moved = ground.map(corner => Point { x: corner.x + back.x, y: corner.y + back.y })
  Skim {
    mover: Outline(from, to, Form.all[rng.below(3)]),
    obstacle: Outline(ground, moved, Form.all[rng.below(3)]),
  }
}

// One comb's teeth are between another's. They drift toward them, and may slide along them.
fn combs(seed: u64, gap: Int) -> Skim {
  var rng = random.new(seed)
  (slope, length, slide) = (Slope(edit rng), 20_000_000, 10_000 * rng.below(2))
  from = slope.comb(1000, length + 100_000, 100_000, 5000)
  to = slope.comb(1000, length + 100_000 - slide, 100_000 - slide, slope.reach(gap) + 2)
  Skim {
    mover: Outline(from, to, :path),
    obstacle: Outline.still(slope.comb(1000, 0, length, 0), :path),
  }
}

// A skim that keeps a gap mustn't take ten times as long as one with no gap. That one always passes
// 50 away, since it would be no skim from much further, and floats can't rule out a nearer miss.
fn check_skims(what: Str, draw: fn(u64, Int) -> Skim fails Refusal, count: Size, gaps: [Int]) {
  for seed in 0..count {
    gap = gaps[seed % gaps.size]
    (bare, kept) = (draw(u64(seed), 50), draw(u64(seed), gap))
    obstacles = [kept.obstacle]
    check(contact.first_approach(kept.mover, obstacles, gap) is none, "{what} {seed}")

    // The machine may slow down between the two timings, so it gets three tries.
    is_quick = [1, 2, 3].any(_ => {
      limit = time_of_approach(bare.mover, obstacles, 0) * 10
      spent = time_of_approach(kept.mover, obstacles, gap)
      Console.print("{what} {seed}: {spent} of {limit}")
      spent <= limit
    })

    check(is_quick, "the time that it took")
  }
}

fn main() {
  check_skim()
  check_slot()
  for seed in 0..20 { check_squeeze(u64(seed)) }
  check_skims("rails", rails, 24, [1, 50, 20_000])
  check_skims("combs", combs, 6, [1, 50, 500])
}
