// Tries the stop with a pitch on examples.

import ../contact {
  Outline, PitchRefusal, Point, SocketStop, find_socket_stop, find_stop, first_approach,
}
import ./cargo { crate, crate_at, hold, path }
import ./helpers { points }

// Where a crate's corner 0 stops, whether that's on a socket, and the approach.
fn described(stop: SocketStop) -> Text {
  Point { x, y } = stop.corners[0]
  expect stop.corners == crate_at(x, y)
  place = "{if stop.is_on_socket { "on" } else { "off" }} ({x}, {y})"
  (index, found) = stop.approach else return place
  "{place}, near {index} at {found.time}"
}

fn in_hold(x: Int, y: Int, to_x: Int, to_y: Int, gap: Int, pitch: Int) -> Text {
  described(find_socket_stop(crate(x, y, to_x, to_y), hold(), gap, pitch))
}

test in_hold {
  1000, 1800, 9000, 1800, 50, 100   => "on (3700, 1800), near 1 at 11/32"
  1000, 1800, 9000, 1800, 50, 1     => "on (3749, 1800), near 1 at 11/32"
  9000, 4000, 12_000, 4500, 50, 100 => "on (10700, 4300), near 0 at 7/12"
  1000, 1000, 2060, 4020, 50, 100   => "on (2100, 4000)"
  3749, 1800, 3749, 4000, 51, 100   => "off (3749, 1800), near 1 at 0"
  3700, 1800, 3700, 4000, 100, 100  => "on (3700, 1800), near 1 at 0"
}

fn in_the_open(x: Int, y: Int, to_x: Int, to_y: Int, gap: Int, pitch: Int) -> Text {
  described(find_socket_stop(crate(x, y, to_x, to_y), [], gap, pitch))
}

test in_the_open {
  0, 0, -250, -1349, 0, 100             => "on (-300, -1300)"
  0, 0, 250, -1351, 0, 100              => "on (200, -1400)"
  130, 270, 130, 270, 0, 100            => "on (100, 300)"
  0, 0, 250, 250, 0, 100                => "on (200, 200)"
  0, 0, 500_001, -500_000, 0, 1_000_000 => "on (1000000, -1000000)"
  0, 0, 499_998_790, 0, 10, 100         => "on (499998700, 0)"
  0, 0, 499_998_790, 0, 0, 100          => "on (499998800, 0)"
  0, 0, 0, -499_999_990, 1, 100         => "on (0, -499999900)"
  0, 0, 0, -499_999_990, 0, 100         => "on (0, -500000000)"
  0, 0, 499_998_790, 0, 0, 1_000_000    => "on (499000000, 0)"
}

test "a turning outline keeps the shape that it has at its stop" {
  mover = Outline(points([(0, 0), (100, 0)]), points([(0, 40), (80, 100)]), :path)
  stop = find_socket_stop(mover, [path([(50, 50)])], 5, 10)
  expect stop.corners == points([(0, 20), (88, 55)]) and stop.is_on_socket
  expect stop.approach is some((0, found)) and "{found.time}" == "(41 - √1321)/8"
}

test "an outline that has no room at any socket stays at its stop" {
  to = points([(-499_999_950, 500), (499_999_950, 500)])
  mover = Outline(points([(-499_999_950, 0), (499_999_950, 0)]), to, :path)
  expect find_socket_stop(mover, [], 10, 100)
    == SocketStop { corners: to, approach: none, is_on_socket: false }
}

test "a socket that's within the gap is passed over, whether or not there's an approach" {
  expect in_hold(1000, 1800, 9000, 1800, 10, 100) == "on (3700, 1800), near 1 at 279/800"
  expect in_hold(1000, 1800, 3789, 1800, 10, 100) == "on (3700, 1800)"
  expect in_hold(1000, 1800, 3799, 1800, 0, 100) == "on (3700, 1800)"
  expect in_hold(3789, 1800, 9000, 1800, 10, 100) == "on (3700, 1800), near 1 at 1/5211"
}

// A point goes from far below to (x, y), among still points, with a pitch of 100 and no gap.
fn among_specks(x: Int, y: Int, specks: [(Int, Int)]) -> (Int, Int) {
  mover = Outline(points([(0, -1000)]), points([(x, y)]))
  stop = find_socket_stop(mover, specks.map(speck => path([speck])), 0, 100)
  (stop.corners[0].x, stop.corners[0].y)
}

test among_specks {
  180, 130, []                                   => (200, 100)
  180, 130, [(200, 100)]                         => (200, 200)
  180, 130, [(200, 100), (200, 200)]             => (100, 100)
  180, 130, [(200, 100), (200, 200), (100, 100)] => (100, 200)
  180, 130, [(200, 100), (200, 200), (100, 100), (100, 200)] => (180, 130)
  130, 130, [(100, 100)]                         => (100, 200)
  170, 170, [(200, 200)]                         => (100, 200)
  150, 150, [(100, 100)]                         => (100, 200)
  130, 100, [(100, 100), (200, 100)]             => (130, 100)
}

test "a free socket is passed over if the straight move to it would clip something" {
  expect among_specks(180, 130, [(100, -450)]) == (200, 200)
}

test "a pitch is refused unless it's from 1 to 1,000,000" {
  pitch = each(0, -100, 1_000_001, Int.min_value(), Int.max_value())
  expect in_hold(1000, 1800, 9000, 1800, 50, pitch) fails PitchRefusal.pitch_out_of_range(pitch)
}

test "the gap and the obstacles are refused before the pitch" {
  mover = crate(1000, 1800, 9000, 1800)
  expect find_socket_stop(mover, hold(), -1, 0) fails :negative_gap(-1)
  expect find_socket_stop(mover, hold(), 500_000_000, 0) fails :gap_too_large(500_000_000)
  expect find_socket_stop(mover, hold() + [mover], 50, 0) fails :moving_obstacle(2)
}

expect "{PitchRefusal.pitch_out_of_range(-100)}" == "a pitch of -100 isn't from 1 to 1000000"
