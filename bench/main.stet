// Times the package on small moves, on large outlines, and on the moves that suit it least.

import contact { Form, Motion, Outline, Point, max_coordinate }
import math { tau }
import random
import ./rails { level, rail, sloping }

const radius = 100_000_000

fn random_point(edit rng: random.Rng, reach: Int) -> Point {
  Point { x: rng.between(-reach, reach), y: rng.between(-reach, reach) }
}

fn random_motion(edit rng: random.Rng) -> Motion {
  Motion(random_point(edit rng, max_coordinate), random_point(edit rng, max_coordinate))
}

fn polygon(corners: Size, center: Point, turns: F64) -> List<Point> {
  List.filled_by(corners, i => {
    angle = tau * (turns + F64(i) / F64(corners))
    Point {
      x: center.x + Int(angle.cos() * F64(radius)),
      y: center.y + Int(angle.sin() * F64(radius)),
    }
  })
}

// Each polygon turns a little as it heads for the origin, and about half of them meet one there.
fn incoming_polygons(edit rng: random.Rng, corners: Size, count: Size) -> List<Outline> {
  var movers = List<Outline>()
  for _ in 0..count {
    from = Point { x: -3 * radius, y: rng.between(-3 * radius, 3 * radius) }
    to = Point { x: -radius, y: rng.between(-4 * radius, 4 * radius) }
    movers.push(Outline(polygon(corners, from, 0.0), polygon(corners, to, rng.float() / 10.0)))
  }

  movers
}

// Runs the calls for a fifth of a second, and prints the mean time of one and how many found
// contact.
fn report<E>(title: Str, calls: Size, call: fn(Int) -> Bool fails E) fails E {
  start = Clock.monotonic()
  var rounds = 0, hits = 0
  while rounds == 0 or Clock.monotonic() - start < 200ms {
    for i in 0..calls { hits += Int(call(i)) }
    rounds += 1
  }

  nanoseconds = (Clock.monotonic() - start).micros() * 1000 / (rounds * calls)
  Console.print(
    "{title.pad_end(44)}{nanoseconds.with_commas().pad_start(14)} ns  {hits / rounds} of {calls}"
  )
}

fn time_points(edit rng: random.Rng) {
  var motions = List<Motion>()
  for _ in 0..60_000 { motions.push(random_motion(edit rng)) }
  report("a point and an edge", motions.size / 3, i => {
    contact.point_meets_edge(motions[3 * i], motions[3 * i + 1], motions[3 * i + 2]) is not none
  })
}

fn time_polygons(edit rng: random.Rng, corners: Size) {
  points = polygon(corners, Point { x: 0, y: 0 }, 0.0)
  target = Outline.still(points)
  movers = incoming_polygons(edit rng, corners, (100_000 / corners).clamp(10, 5000))
  report(
    "making an outline of {corners} corners",
    movers.size,
    _ => Outline.still(points).corner_count() > 0,
  )
  report("two outlines of {corners} corners", movers.size, i => {
    contact.first_contact(movers[i], target) is not none
  })
}

fn half_turn(corners: [Point], form: Form) -> Outline {
  Outline(corners, corners.map(p => Point { x: -p.x, y: -p.y }), form)
}

fn time_hard_cases() {
  floor = Outline.still(rail(100_000, 0, 0, level), :path)
  landing = Outline(rail(100_000, 500, 1, level), rail(100_000, 500, -2, level), :path)
  report("200,000 touches at once", 1, _ => not contact.first_touches(landing, floor).is_empty())

  crate = Outline(square(49_151_995, 20), square(49_151_995, -20))
  report(
    "a flat landing on 100,000 edges",
    100,
    _ => contact.first_contact(crate, floor) is not none,
  )

  // Boxes are no help here, since each edge passes through those of half the others.
  ramp = Outline.still(rail(2000, 0, 0, sloping), :path)
  sliding = Outline(rail(2000, 0, 1, sloping), rail(2000, 2_000_000, 2_000_001, sloping), :path)
  report(
    "2000 edges skimming 2000 on a slope",
    1,
    _ => contact.first_contact(sliding, ramp) is not none,
  )

  // Nor are floats any help here, since every corner really does meet every edge.
  load = polygon(2000, Point { x: 0, y: 0 }, 0.0)
  drum = load.map(p => Point { x: 2 * p.x, y: 2 * p.y })
  (inner, outer) = (half_turn(load, :solid), half_turn(drum, :hollow))
  report(
    "2000 corners meeting 2000 at one point",
    1,
    _ => contact.first_contact(inner, outer) is not none,
  )
}

fn time_starts(corners: Size) {
  target = Outline.still(polygon(corners, Point { x: 0, y: 0 }, 0.0))
  crossing = Outline.still(polygon(corners, Point { x: radius, y: radius / 3 }, 0.1))
  inside = Outline.still([Point { x: 1, y: 2 }])
  report("crossing at the start, {corners} corners", 100, _ => {
    contact.first_contact(crossing, target) is not none
  })

  report(
    "a point inside {corners} corners",
    100,
    _ => contact.first_contact(inside, target) is not none,
  )
}

fn square(x: Int, y: Int) -> List<Point> {
  [Point { x, y }, Point { x: x + 10, y }, Point { x: x + 10, y: y + 10 }, Point { x, y: y + 10 }]
}

// The obstacles stand in a line ahead of the mover, the furthest first, or else run away with it.
fn time_obstacles(count: Size) {
  mover = Outline(square(0, 0), square(radius, 0))
  for shift in [0, radius] {
    var obstacles = List<Outline>()
    for i in reverse 1..=count {
      obstacles.push(Outline(square(20 * i, 3), square(20 * i + shift, 3)))
    }

    report("obstacles {if shift == 0 { "in the way" } else { "in convoy" }}: {count}", 10, _ => {
      contact.first_obstacle(mover, obstacles) is not none
    })
  }
}

fn main() {
  var rng = random.new(1)
  time_points(edit rng)
  for corners in [4, 32, 1000, 100_000] { time_polygons(edit rng, corners) }
  for corners in [4, 32, 100_000] { time_starts(corners) }
  for count in [1, 10, 100_000] { time_obstacles(count) }
  time_hard_cases()
}
