// Tries the stop on examples, against a plain model, and for leaving cargo stuck.

import random
import ../contact {
  Form, GapRefusal, Motion, Outline, Point, Time, Touch, find_stop, first_approach, max_coordinate,
}
import ./cargo { crate, crate_at, hold, path, rectangle }
import ./helpers { point_near, points }
import ./movers { Move }
import ./planner { Planner, expect_can_back_out }

// Returns the corners, once it has seen that the approach is the first approach.
fn stop_of(mover: Outline, obstacles: [Outline], gap: Int) -> List<Point> {
  stop = find_stop(mover, obstacles, gap)
  expect stop.approach == first_approach(mover, obstacles, gap)
  stop.corners
}

fn in_hold(x: Int, y: Int, to_x: Int, to_y: Int, gap: Int) -> (Int, Int) {
  corners = stop_of(crate(x, y, to_x, to_y), hold(), gap)
  expect corners == crate_at(corners[0].x, corners[0].y)
  (corners[0].x, corners[0].y)
}

test in_hold {
  1000, 1800, 9000, 1800, 0    => (3799, 1800)
  1000, 1800, 9000, 1800, 50   => (3749, 1800)
  3749, 1800, 3749, 4000, 50   => (3749, 4000)
  3749, 1800, 9000, 1800, 50   => (3749, 1800)
  3749, 1800, 3749, 4000, 51   => (3749, 1800)
  3749, 1800, 9000, 1800, 51   => (3749, 1800)
  1000, 2550, 9000, 2550, 50   => (3749, 2550)
  1000, 2551, 9000, 2551, 50   => (9000, 2551)
  9000, 4000, 12_000, 4500, 50 => (10_749, 4291)
  1000, 1800, 3750, 1800, 50   => (3749, 1800)
  3750, 1800, 3750, 1800, 50   => (3750, 1800)
}

test "a mover that starts within the gap stays at the start" {
  (mover, obstacles) = (crate(1000, 1000, 1000, 3000), [path([(1600, 980)])])
  expect stop_of(mover, obstacles, 50) == crate_at(1000, 1000)
  expect stop_of(mover, obstacles, 19) == crate_at(1000, 3000)
}

test "a mover that starts within the gap needs a smaller one to back out" {
  (mover, pillar) =
    (crate(3750, 1800, 1750, 1800), [Outline.still(rectangle(5000, 2000, 500, 500))])
  expect first_approach(mover, pillar, 50)?.1.time == Time.zero()
  expect stop_of(mover, pillar, 50) == crate_at(3750, 1800)
  expect first_approach(mover, pillar, 49) is none
  expect stop_of(mover, pillar, 49) == crate_at(1750, 1800)
}

test "a crate stops for the first listed of two posts that it approaches at once" {
  (upper, lower) = (rectangle(5000, 1850, 100, 100), rectangle(5000, 850, 100, 100))
  posts = each([upper, lower], [lower, upper]).map(post => Outline.still(post))
  mover = crate(1000, 1000, 9000, 1000)
  expect first_approach(mover, posts, 50) is some((0, found)) and "{found.time}" == "11/32"
  expect stop_of(mover, posts, 50) == crate_at(3749, 1000)
  expect first_approach(mover, posts, 49) is none
  expect stop_of(mover, posts, 49) == crate_at(9000, 1000)
}

test "a frame around a post moves up to it, and a solid square stays at its start" {
  (from, to) = (rectangle(0, 0, 1000, 1000), rectangle(2000, 0, 1000, 1000))
  (frame, solid) = (Outline(from, to, :hollow), Outline(from, to))
  post = [Outline.still(rectangle(600, 400, 100, 100))]
  expect first_approach(frame, post, 50) is some((0, found)) and "{found.time}" == "11/40"
  expect stop_of(frame, post, 50) == rectangle(549, 0, 1000, 1000)

  (_, inside) = first_approach(solid, post, 50) else panic("the post is inside it")
  expect inside.time.is_zero() and inside.touch == Touch { first: :interior, second: :corner(0) }
  expect stop_of(solid, post, 50) == from
}

test "a turning outline's corners are all rounded at one step" {
  mover = Outline(points([(0, 0), (100, 0)]), points([(0, 40), (80, 100)]), :path)
  expect stop_of(mover, [path([(50, 50)])], 5) == points([(0, 23), (88, 58)])
}

test "down is toward minus infinity" {
  mover = Outline(points([(0, 0)]), points([(-100, -3)]))
  expect stop_of(mover, [path([(-60, -50), (-60, 50)])], 0) == points([(-59, -2)])
}

test "a placing is passed over if the move to it would clip something" {
  mover = Outline(points([(0, 0)]), points([(100, 3)]))
  var obstacles: List<Outline> = [path([(40, -5), (40, 1)]), path([(60, -50), (60, 50)])]
  expect first_approach(mover, obstacles, 0) is some((1, found)) and "{found.time}" == "3/5"
  expect stop_of(mover, obstacles, 0) == points([(59, 2)])

  obstacles.push(path([(59, 2)]))
  expect first_approach(mover, obstacles, 0) is some((1, same)) and "{same.time}" == "3/5"
  expect stop_of(mover, obstacles, 0) == points([(58, 2)])
}

test "only the last 1,000 steps count" {
  (lid, expected) = each((1501, (1500, 1)), (1500, (0, 0)))
  mover = Outline(points([(0, 0)]), points([(3000, 1)]))
  obstacles = [
    path([(1, 0), (2900, 0)]),
    path([(lid, 1), (2900, 1)]),
    path([(2500, -9), (2500, 9)]),
  ]
  expect first_approach(mover, obstacles, 0) is some((2, found)) and "{found.time}" == "5/6"
  expect stop_of(mover, obstacles, 0) == points([expected])
}

test "a moving obstacle is refused anywhere in the list, even if its box stays the same" {
  mover = Outline(rectangle(0, 0, 10, 10), rectangle(100, 0, 10, 10))
  oncoming = Outline(rectangle(100, 0, 10, 10), rectangle(50, 0, 10, 10))
  expect find_stop(mover, [oncoming], 15) fails :moving_obstacle(0)

  from = each(rectangle(900, 900, 10, 10), rectangle(900, 900, 10, 10) + points([(905, 905)]))
  var to = copy from
  to.swap(from.size - 2, from.size - 1)
  expect find_stop(mover, hold() + [Outline(from, to), oncoming], 15) fails :moving_obstacle(2)
}

test "the stop refuses the gaps that the approach does" {
  mover = Outline(rectangle(0, 0, 10, 10), rectangle(100, 0, 10, 10))
  expect find_stop(mover, [], -1) fails :negative_gap(-1)
  expect find_stop(mover, [], 499_999_891) fails :gap_too_large(499_999_891)
  expect stop_of(mover, [], 499_999_890) == rectangle(100, 0, 10, 10)
}

expect "{GapRefusal.moving_obstacle(3)}"
  == "obstacle 3 moves, and a stop needs them all to be still"

fn rounded(from: Int, to: Int, step: Int, steps: Int, up: Bool) -> Int {
  exact = from * (steps - step) + to * step
  if up { exact.ceil_div(steps) } else { exact.floor_div(steps) }
}

// The rule as it's written, with no shortcut. The steps are counted one by one.
fn plain_stop(move: Move, obstacles: [Outline], gap: Int) -> List<Point> {
  (from, to) = (move.starts(), move.ends())
  (_, found) = first_approach(move.outline(), obstacles, gap) else return to
  if found.time.is_zero() { return from }

  var steps = 0
  for i, p in from {
    steps = max(steps, max((to[i].x - p.x).abs(), (to[i].y - p.y).abs()))
  }

  var count = max(Int(found.time.to_float() * F64(steps)) - 2, 0)
  while Time.of(count, steps) is some(time) and time.compare(found.time) < 0 { count += 1 }

  for step in reverse max(count - 1000, 0)..count {
    for (x_up, y_up) in [(false, false), (false, true), (true, false), (true, true)] {
      corners = List.filled_by(from.size, i => Point {
        x: rounded(from[i].x, to[i].x, step, steps, x_up),
        y: rounded(from[i].y, to[i].y, step, steps, y_up),
      })

      if first_approach(Outline(from, corners, move.form), obstacles, gap) is none {
        return corners
      }
    }
  }

  from
}

fn check_stop(move: Move, obstacles: [Outline], gap: Int) {
  stop = find_stop(move.outline(), obstacles, gap)
  expect stop.corners == plain_stop(move, obstacles, gap)
  expect_can_back_out(move, stop.corners, stop.approach, obstacles, gap)
}

test "a crate that's pushed into stowed cargo 500 times can always back out" {
  set_time_limit(120s)
  (planner, gap) = (Planner(1), each(0, 50))
  planner.try_moves(500, (edit _rng, move) => { check_stop(move, planner.hold.obstacles, gap) })
}

// A small shape slides or twists through specks that are strewn along its way, so that rounding
// often clips one. Its move may be short, or cross nearly the whole range.
test "stops among specks are the model's, and leave nothing stuck" (seed: u64, form: Form) {
  var rng = random.new(seed)
  for _ in 0..10 {
    (reach, gap) = ([6, 40, 3000, max_coordinate - 20][rng.below(4)], rng.below(3))
    (start, end) = (point_near(edit rng, 0, 0, reach), point_near(edit rng, 0, 0, reach))
    var move = Move { corners: [], form }, obstacles = List<Outline>()
    twist = rng.below(3)
    for _ in 0..rng.between(1, 6) {
      offset = point_near(edit rng, 0, 0, 1)
      from = Point { x: start.x + offset.x, y: start.y + offset.y }
      to = point_near(edit rng, end.x + offset.x, end.y + offset.y, twist)
      move.corners.push(Motion(from, to))
    }

    for _ in 0..rng.between(1, 40) {
      share = rng.between(20, 100)
      x = start.x + (end.x - start.x) * share / 100
      y = start.y + (end.y - start.y) * share / 100
      var speck = List<Point>()
      for _ in 0..rng.between(1, 2) { speck.push(point_near(edit rng, x, y, 4 + gap)) }

      // Most of those that the exact move would meet are left out.
      obstacle = Outline.still(speck, :path)
      if first_approach(move.outline(), [obstacle], gap) is none or rng.chance(0.15) {
        obstacles.push(obstacle)
      }
    }

    check_stop(move, obstacles, gap)
  }
}
