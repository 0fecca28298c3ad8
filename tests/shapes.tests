// Tries asking whether a stop is reshaped, on examples and against a plain reading of the rule.

import ../contact { Outline, Point, Stop, find_socket_stop, find_stop }
import ./cargo { crate, crate_at, path, rectangle }
import ./helpers { points }
import ./planner { Planner }

fn quarter_turn() -> Outline {
  Outline(crate_at(1000, 1000), points([(5000, 1000), (5000, 2200), (4200, 2200), (4200, 1000)]))
}

fn wall() -> List<Outline> { [Outline.still(rectangle(3800, 0, 500, 6000))] }

test "a stop that's part of the way through a turn is reshaped, even on a socket" {
  mover = quarter_turn()
  stop = find_stop(mover, wall(), 50)
  expect stop.approach is some((0, found)) and "{found.time}" == "31/56"
  expect stop.corners == points([(3214, 1000), (3749, 1664), (3307, 2021), (2771, 1357)])
  expect stop.is_reshaped(mover)

  lashed = find_socket_stop(mover, wall(), 50, 100)
  expect lashed.corners == points([(3200, 1000), (3735, 1664), (3293, 2021), (2757, 1357)])
  expect lashed.is_on_socket and lashed.is_reshaped(mover)
}

test "asking again from a reshaped stop only keeps its shape" {
  still = Outline.still(points([(3214, 1000), (3749, 1664), (3307, 2021), (2771, 1357)]))
  again = find_socket_stop(still, wall(), 50, 100)
  expect again.approach is none and again.is_on_socket
  expect again.corners == points([(3200, 1000), (3735, 1664), (3293, 2021), (2757, 1357)])
  expect not again.is_reshaped(still) and again.is_reshaped(quarter_turn())
}

test "a turn that gets to its end isn't reshaped, even if it's slid to a socket" {
  mover = quarter_turn()
  stop = find_stop(mover, [], 50)
  expect stop.corners == points([(5000, 1000), (5000, 2200), (4200, 2200), (4200, 1000)])
  expect not stop.is_reshaped(mover)

  lashed = find_socket_stop(mover, [], 50, 300)
  expect lashed.corners == points([(5100, 900), (5100, 2100), (4300, 2100), (4300, 900)])
  expect not lashed.is_reshaped(mover)
}

test "a turn that stays at its start isn't reshaped" {
  stop = find_stop(quarter_turn(), wall(), 1600)
  expect stop.approach is some((0, found)) and found.time.is_zero()
  expect stop.corners == crate_at(1000, 1000) and not stop.is_reshaped(quarter_turn())
}

test "a slide that's cut short isn't reshaped" {
  mover = crate(1000, 1000, 5000, 1700)
  stop = find_stop(mover, wall(), 50)
  expect stop.approach is some((0, found)) and "{found.time}" == "31/80"
  expect stop.corners == crate_at(2549, 1271) and not stop.is_reshaped(mover)

  lashed = find_socket_stop(mover, wall(), 50, 100)
  expect lashed.corners == crate_at(2500, 1300) and not lashed.is_reshaped(mover)
}

// A rod of 100 stretches on its way to a point. Returns where its ends stop, and if it's reshaped.
fn stretching_to(length: Int) -> (Int, Int, Bool) {
  mover = Outline(points([(0, 0), (100, 0)]), points([(1000, 0), (1000 + length, 0)]), :path)
  stop = find_stop(mover, [path([(500, 0)])], 0)
  expect stop.corners.all(corner => corner.y == 0)
  (stop.corners[0].x, stop.corners[1].x, stop.is_reshaped(mover))
}

test stretching_to {
  110 => (395, 499, true)
  101 => (398, 499, false)
}

// Asks of a stop that a caller has made up, for a path that grows from 10 by 10 to 20 by 20.
fn is_reshaped_at(corners: [(Int, Int)]) -> Bool {
  mover = Outline(points([(0, 0), (10, 0), (10, 10)]), points([(5, 5), (25, 5), (25, 25)]), :path)
  Stop { corners: points(corners), approach: none }.is_reshaped(mover)
}

const most = Int.max_value()
const least = Int.min_value()

test is_reshaped_at {
  [(-7, 3), (3, 3), (3, 13)]          => false
  [(-7, 3), (13, 3), (13, 23)]        => false
  [(0, 0), (10, 0), (10, 11)]         => true
  [(0, 0), (10, 0), (10, 20)]         => true
  [(0, 0), (10, 0), (20, 20)]         => true
  [(10, 10), (10, 0), (0, 0)]         => true
  []                                  => true
  [(0, 0), (10, 0)]                   => true
  [(0, 0), (10, 0), (10, 10), (0, 0)] => true
  [(least, least), (least + 20, least), (least + 20, least + 20)] => false
  [(most, 0), (least + 9, 0), (least + 9, 10)] => true
}

fn slid_to_origin(corners: [Point]) -> List<Point> {
  corners.map(p => Point { x: p.x - corners[0].x, y: p.y - corners[0].y })
}

test "a planner's stops are reshaped just when they have neither shape, so never on a slide" {
  set_time_limit(120s)
  planner = Planner(3)
  var reshaped = 0
  planner.try_moves(500, (edit _rng, move) => {
    mover = move.outline()
    shapes = [slid_to_origin(move.starts()), slid_to_origin(move.ends())]
    stop = find_stop(mover, planner.hold.obstacles, 50)
    expect stop.is_reshaped(mover) == not shapes.has(slid_to_origin(stop.corners))
    expect shapes[0] != shapes[1] or not stop.is_reshaped(mover)
    expect find_socket_stop(mover, planner.hold.obstacles, 50, 100).is_reshaped(mover)
      == stop.is_reshaped(mover)

    reshaped += Int(stop.is_reshaped(mover))
  })

  expect reshaped > 20
}
