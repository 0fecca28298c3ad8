// Tries the stop on examples.

import ../contact { GapRefusal, Outline, Point, find_stop, first_approach }
import ./cargo { crate, crate_at, hold, path, rectangle }
import ./helpers { points }

// Returns the corners, once it has seen that the approach is the first approach.
fn stop_of(mover: Outline, obstacles: [Outline], gap: Int) -> List<Point> {
  stop = find_stop(mover, obstacles, gap)
  expect stop.approach == first_approach(mover, obstacles, gap)
  stop.corners
}

fn in_hold(x: Int, y: Int, to_x: Int, to_y: Int, gap: Int) -> (Int, Int) {
  corners = stop_of(crate(x, y, to_x, to_y), hold(), gap)
  expect corners == crate_at(corners[0].x, corners[0].y)
  (corners[0].x, corners[0].y)
}

test in_hold {
  1000, 1800, 9000, 1800, 0    => (3799, 1800)
  1000, 1800, 9000, 1800, 50   => (3749, 1800)
  3749, 1800, 3749, 4000, 50   => (3749, 4000)
  3749, 1800, 9000, 1800, 50   => (3749, 1800)
  3749, 1800, 3749, 4000, 51   => (3749, 1800)
  3749, 1800, 9000, 1800, 51   => (3749, 1800)
  1000, 2550, 9000, 2550, 50   => (3749, 2550)
  1000, 2551, 9000, 2551, 50   => (9000, 2551)
  9000, 4000, 12_000, 4500, 50 => (10_749, 4291)
  1000, 1800, 3750, 1800, 50   => (3749, 1800)
  3750, 1800, 3750, 1800, 50   => (3750, 1800)
}

test "a mover that starts within the gap stays at the start" {
  (mover, obstacles) = (crate(1000, 1000, 1000, 3000), [path([(1600, 980)])])
  expect stop_of(mover, obstacles, 50) == crate_at(1000, 1000)
  expect stop_of(mover, obstacles, 19) == crate_at(1000, 3000)
}

test "a turning outline's corners are all rounded at one step" {
  mover = Outline(points([(0, 0), (100, 0)]), points([(0, 40), (80, 100)]), :path)
  expect stop_of(mover, [path([(50, 50)])], 5) == points([(0, 23), (88, 58)])
}

test "down is toward minus infinity" {
  mover = Outline(points([(0, 0)]), points([(-100, -3)]))
  expect stop_of(mover, [path([(-60, -50), (-60, 50)])], 0) == points([(-59, -2)])
}

test "a placing is passed over if the move to it would clip something" {
  mover = Outline(points([(0, 0)]), points([(100, 3)]))
  var obstacles: List<Outline> = [path([(40, -5), (40, 1)]), path([(60, -50), (60, 50)])]
  expect first_approach(mover, obstacles, 0) is some((1, found)) and "{found.time}" == "3/5"
  expect stop_of(mover, obstacles, 0) == points([(59, 2)])

  obstacles.push(path([(59, 2)]))
  expect first_approach(mover, obstacles, 0) is some((1, same)) and "{same.time}" == "3/5"
  expect stop_of(mover, obstacles, 0) == points([(58, 2)])
}

test "only the last 1,000 steps count" {
  (lid, expected) = each((1501, (1500, 1)), (1500, (0, 0)))
  mover = Outline(points([(0, 0)]), points([(3000, 1)]))
  obstacles = [
    path([(1, 0), (2900, 0)]),
    path([(lid, 1), (2900, 1)]),
    path([(2500, -9), (2500, 9)]),
  ]
  expect first_approach(mover, obstacles, 0) is some((2, found)) and "{found.time}" == "5/6"
  expect stop_of(mover, obstacles, 0) == points([expected])
}

test "a moving obstacle is refused anywhere in the list, even if its box stays the same" {
  mover = Outline(rectangle(0, 0, 10, 10), rectangle(100, 0, 10, 10))
  oncoming = Outline(rectangle(100, 0, 10, 10), rectangle(50, 0, 10, 10))
  expect find_stop(mover, [oncoming], 15) fails :moving_obstacle(0)

  from = each(rectangle(900, 900, 10, 10), rectangle(900, 900, 10, 10) + points([(905, 905)]))
  var to = copy from
  to.swap(from.size - 2, from.size - 1)
  expect find_stop(mover, hold() + [Outline(from, to), oncoming], 15) fails :moving_obstacle(2)
}

test "the stop refuses the gaps that the approach does" {
  mover = Outline(rectangle(0, 0, 10, 10), rectangle(100, 0, 10, 10))
  expect find_stop(mover, [], -1) fails :negative_gap(-1)
  expect find_stop(mover, [], 499_999_891) fails :gap_too_large(499_999_891)
  expect stop_of(mover, [], 499_999_890) == rectangle(100, 0, 10, 10)
}

expect "{GapRefusal.moving_obstacle(3)}"
  == "obstacle 3 moves, and a stop needs them all to be still"
