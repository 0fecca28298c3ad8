// Tries the stop with a pitch on examples, against a plain model, and for leaving cargo stuck.

import random
import ../contact {
  Form, Outline, PitchRefusal, Point, SocketStop, find_socket_stop, find_stop, first_approach,
  max_coordinate,
}
import ./cargo { crate, crate_at, hold, path, rectangle }
import ./helpers { point_near, points }
import ./movers { Move }
import ./planner { Planner, expect_can_back_out }

// Where a crate's corner 0 stops, whether that's on a socket, and the approach.
fn described(stop: SocketStop) -> Text {
  Point { x, y } = stop.corners[0]
  expect stop.corners == crate_at(x, y)
  place = "{if stop.is_on_socket { "on" } else { "off" }} ({x}, {y})"
  (index, found) = stop.approach else return place
  "{place}, near {index} at {found.time}"
}

fn in_hold(x: Int, y: Int, to_x: Int, to_y: Int, gap: Int, pitch: Int) -> Text {
  described(find_socket_stop(crate(x, y, to_x, to_y), hold(), gap, pitch))
}

test in_hold {
  1000, 1800, 9000, 1800, 50, 100   => "on (3700, 1800), near 1 at 11/32"
  1000, 1800, 9000, 1800, 50, 1     => "on (3749, 1800), near 1 at 11/32"
  9000, 4000, 12_000, 4500, 50, 100 => "on (10700, 4300), near 0 at 7/12"
  1000, 1000, 2060, 4020, 50, 100   => "on (2100, 4000)"
  3749, 1800, 3749, 4000, 51, 100   => "off (3749, 1800), near 1 at 0"
  3700, 1800, 3700, 4000, 100, 100  => "on (3700, 1800), near 1 at 0"
}

fn in_the_open(x: Int, y: Int, to_x: Int, to_y: Int, gap: Int, pitch: Int) -> Text {
  described(find_socket_stop(crate(x, y, to_x, to_y), [], gap, pitch))
}

test in_the_open {
  0, 0, -250, -1349, 0, 100             => "on (-300, -1300)"
  0, 0, 250, -1351, 0, 100              => "on (200, -1400)"
  130, 270, 130, 270, 0, 100            => "on (100, 300)"
  0, 0, 250, 250, 0, 100                => "on (200, 200)"
  0, 0, 500_001, -500_000, 0, 1_000_000 => "on (1000000, -1000000)"
  0, 0, 499_998_790, 0, 10, 100         => "on (499998700, 0)"
  0, 0, 499_998_790, 0, 0, 100          => "on (499998800, 0)"
  0, 0, 0, -499_999_990, 1, 100         => "on (0, -499999900)"
  0, 0, 0, -499_999_990, 0, 100         => "on (0, -500000000)"
  0, 0, 499_998_790, 0, 0, 1_000_000    => "on (499000000, 0)"
}

test "a turning outline keeps the shape that it has at its stop" {
  mover = Outline(points([(0, 0), (100, 0)]), points([(0, 40), (80, 100)]), :path)
  stop = find_socket_stop(mover, [path([(50, 50)])], 5, 10)
  expect stop.corners == points([(0, 20), (88, 55)]) and stop.is_on_socket
  expect stop.approach is some((0, found)) and "{found.time}" == "(41 - √1321)/8"
}

test "an outline whose margin fits at no socket stays at its stop" {
  to = points([(-499_999_950, 500), (499_999_950, 500)])
  mover = Outline(points([(-499_999_950, 0), (499_999_950, 0)]), to, :path)
  expect find_socket_stop(mover, [], 10, 100)
    == SocketStop { corners: to, approach: none, is_on_socket: false }
}

test "a socket that's within the gap is passed over, whether or not there's an approach" {
  expect in_hold(1000, 1800, 9000, 1800, 10, 100) == "on (3700, 1800), near 1 at 279/800"
  expect in_hold(1000, 1800, 3789, 1800, 10, 100) == "on (3700, 1800)"
  expect in_hold(1000, 1800, 3799, 1800, 0, 100) == "on (3700, 1800)"
  expect in_hold(3789, 1800, 9000, 1800, 10, 100) == "on (3700, 1800), near 1 at 1/5211"
}

// A point goes from far below to (x, y), among still points, with a pitch of 100 and no gap.
fn among_specks(x: Int, y: Int, specks: [(Int, Int)]) -> (Int, Int) {
  mover = Outline(points([(0, -1000)]), points([(x, y)]))
  stop = find_socket_stop(mover, specks.map(speck => path([speck])), 0, 100)
  (stop.corners[0].x, stop.corners[0].y)
}

test among_specks {
  180, 130, []                                   => (200, 100)
  180, 130, [(200, 100)]                         => (200, 200)
  180, 130, [(200, 100), (200, 200)]             => (100, 100)
  180, 130, [(200, 100), (200, 200), (100, 100)] => (100, 200)
  180, 130, [(200, 100), (200, 200), (100, 100), (100, 200)] => (180, 130)
  130, 130, [(100, 100)]                         => (100, 200)
  170, 170, [(200, 200)]                         => (100, 200)
  150, 150, [(100, 100)]                         => (100, 200)
  130, 100, [(100, 100), (200, 100)]             => (130, 100)
}

test "a free socket is passed over if the straight move to it would clip something" {
  expect among_specks(180, 130, [(100, -450)]) == (200, 200)
}

// A crate goes toward (x, 1050), by a doorway that it can only pass between two rows of sockets.
// Returns its stop, and then the one that it gets by asking again from there.
fn by_doorway(x: Int) -> (Text, Text) {
  posts =
    [rectangle(5000, 0, 100, 990), rectangle(5000, 1910, 100, 1090)].map(p => Outline.still(p))
  stop = find_socket_stop(crate(1000, 1050, x, 1050), posts, 50, 100)
  (described(stop), described(find_socket_stop(Outline.still(stop.corners), posts, 50, 100)))
}

test by_doorway {
  8000 => ("off (8000, 1050)", "on (8000, 1000)")
  4500 => ("off (4500, 1050)", "off (4500, 1050)")
}

test "a pitch is refused unless it's from 1 to 1,000,000" {
  pitch = each(0, -100, 1_000_001, Int.min_value(), Int.max_value())
  expect in_hold(1000, 1800, 9000, 1800, 50, pitch) fails PitchRefusal.pitch_out_of_range(pitch)
}

test "the gap and the obstacles are refused before the pitch" {
  mover = crate(1000, 1800, 9000, 1800)
  expect find_socket_stop(mover, hold(), -1, 0) fails :negative_gap(-1)
  expect find_socket_stop(mover, hold(), 500_000_000, 0) fails :gap_too_large(500_000_000)
  expect find_socket_stop(mover, hold() + [mover], 50, 0) fails :moving_obstacle(2)
}

expect "{PitchRefusal.pitch_out_of_range(-100)}" == "a pitch of -100 isn't from 1 to 1000000"

fn multiples_around(n: Int, pitch: Int) -> List<Int> {
  below = n - n.floor_mod(pitch)
  if below == n { [n] } else { [below, below + pitch] }
}

// The rule as it's written, with no shortcut. Every socket is tried, and the package's own
// refusals say whether it's in range.
fn plain_corners(move: Move, obstacles: [Outline], gap: Int, pitch: Int) -> List<Point> {
  stop = find_stop(move.outline(), obstacles, gap)
  if stop.approach is some((_, found)) and found.time.is_zero() { return stop.corners }

  origin = stop.corners[0]
  var best = copy stop.corners, least = Int.max_value()
  for x in multiples_around(origin.x, pitch) {
    for y in multiples_around(origin.y, pitch) {
      slid = stop.corners.map(p => Point { x: p.x - origin.x + x, y: p.y - origin.y + y })
      found = first_approach(Outline(move.starts(), slid, move.form), obstacles, gap) catch _ {
        continue
      }

      distance = (x - origin.x).pow(2) + (y - origin.y).pow(2)
      if found is none and distance < least { (best, least) = (slid, distance) }
    }
  }

  best
}

fn check_stop(move: Move, obstacles: [Outline], gap: Int, pitch: Int) {
  mover = move.outline()
  stop = find_socket_stop(mover, obstacles, gap, pitch)
  expect stop.corners == plain_corners(move, obstacles, gap, pitch)
  expect stop.approach == first_approach(mover, obstacles, gap)

  Point { x, y } = stop.corners[0]
  expect stop.is_on_socket == (x.floor_mod(pitch) == 0 and y.floor_mod(pitch) == 0)
  if pitch == 1 {
    expect stop.corners == find_stop(mover, obstacles, gap).corners
  }

  expect_can_back_out(move, stop.corners, stop.approach, obstacles, gap)
}

test "a crate that's pushed onto a socket among stowed cargo can always back out" {
  set_time_limit(120s)
  planner = Planner(1)
  planner.try_moves(1000, (edit rng, move) => {
    check_stop(move, planner.hold.obstacles, 50 * rng.below(2), [1, 100, 750][rng.below(3)])
  })
}

// A shape moves among specks, within a few pitches of the origin or of a corner of the
// range. So sockets are often tied, blocked or out of range.
test "stops on sockets are the model's, and leave nothing stuck" (seed: u64, form: Form) {
  var rng = random.new(seed)
  for _ in 0..20 {
    (pitch, gap) = ([1, 2, 4, 7, 10, 999_983, 1_000_000][rng.below(7)], rng.below(3))
    reach = 2 * pitch + 6
    far = max_coordinate - gap - reach
    (x, y) = (far * rng.between(-1, 1), far * rng.between(-1, 1))
    count = [1, 1, 2, 3, 6][rng.below(5)]
    from = List.filled_by(count, _ => point_near(edit rng, x, y, reach))
    to = List.filled_by(count, _ => point_near(edit rng, x, y, reach))
    var obstacles = List<Outline>()
    for _ in 0..rng.below(6) {
      size = rng.between(1, 2)
      speck = List.filled_by(size, _ => point_near(edit rng, x, y, reach))
      obstacles.push(Outline.still(speck, :path))
    }

    check_stop(Move(from, to, form), obstacles, gap, pitch)
  }
}
