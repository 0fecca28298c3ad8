// Slides a stop so that its corner 0 is on a socket of a square grid.
//
// The nearest socket may be within the gap of an obstacle, or beyond one. So the straight move to
// each is searched as a move of its own, as a placing's is.

must only panic explicitly

import ./contacts { Contact }
import ./gaps { starts_within_gap }
import ./motions { Coordinate, Gap, Point, max_coordinate }
import ./moves { MoveChecker, all_fit, is_blocked_to, is_clear_to }
import ./outlines { Outline }
import ./shapes { keeps_shape, only_slides }
import ./stops { Stop, find_stop }

const max_pitch = 1_000_000

pub type Pitch = Int where 1 <= it <= max_pitch

// These are apart from GapRefusal and Stop, so that callers' patterns for those still cover them.
pub type PitchRefusal = pitch_out_of_range(Int)
pub data SocketStop { corners: List<Point>, approach: (Size, Contact)?, is_on_socket: Bool }

// The same as `Stop.is_reshaped`. Being on a socket doesn't mean that rigid cargo fits there.
pub fn SocketStop.is_reshaped(self, mover: Outline) -> Bool {
  claim terminates
  claim result == not keeps_shape(@corners, mover)

  shapes.is_reshaped(@corners, mover)
}

PitchRefusal is Shown {
  fn text(self) -> Text {
    match self {
      :pitch_out_of_range(pitch) => "a pitch of {pitch} isn't from 1 to {max_pitch}"
    }
  }
}

pub fn checked_pitch(pitch: Int) -> Pitch fails PitchRefusal {
  Pitch.of(pitch) else fail :pitch_out_of_range(pitch)
}

pub fn find_socket_stop(
  mover: Outline,
  obstacles: [Outline],
  gap: Gap,
  pitch: Pitch,
) -> SocketStop {
  proved require mover.fits(gap), every obstacle in obstacles { not obstacle.moves() }
  claim result.stop().keeps_gap(mover, obstacles, gap) and all_fit(result.corners, gap)
  claim result.slides(find_stop(mover, obstacles, gap), pitch)
  claim result.is_nearest(find_stop(mover, obstacles, gap), mover, obstacles, gap, pitch)
  claim result.is_on_socket == is_on_grid(result.corners[0], pitch)
  claim if only_slides(mover) { keeps_shape(result.corners, mover) }

  var stop = find_stop(mover, obstacles, gap)
  if not is_held_at_start(stop) and not is_socket(stop.corners[0], pitch) {
    slide_to_socket(edit stop.corners, mover, obstacles, gap, pitch)
  }

  Stop { corners, approach } = take stop
  is_on_socket = is_socket(corners[0], pitch)
  SocketStop { corners, approach, is_on_socket }
}

// A mover that starts within the gap stays there, even if that's off a socket.
fn is_held_at_start(stop: Stop) -> Bool {
  claim result == starts_within_gap(stop.approach)

  (_, contact) = stop.approach else return false
  contact.time.is_zero()
}

// The corners are slid in place, since a copy would take more than a stop's 64 bytes for each.
fn slide_to_socket(
  edit corners: List<Point>,
  mover: Outline,
  obstacles: [Outline],
  gap: Gap,
  pitch: Pitch,
) {
  proved require mover.fits(gap), corners.size == mover.corner_count(), all_fit(corners, gap)
  claim is_best_slide(corners, old corners, mover, obstacles, gap, pitch)

  spec plain = corners
  origin = corners[0]
  sockets = sockets_around(origin, pitch)
  var checker = MoveChecker(mover, obstacles, gap)
  for tried, socket in sockets {
    invariant is_slide(corners, plain) and is_within_pitch(corners[0], origin, pitch)
    invariant every k in 0..tried { is_ruled_out(sockets[k], plain, mover, obstacles, gap) }

    slide(edit corners, socket)
    if margins_fit(corners, gap) and checker.is_clear(corners) { return }
  }

  slide(edit corners, origin)
}

// The sockets that a point rounds to, from the most preferred.
fn sockets_around(point: Point, pitch: Pitch) -> List<Point> {
  proved require motions.is_in_range(point)
  claim every socket in result { is_choice(socket, point, pitch) }
  claim every socket: Point {
    if is_choice(socket, point, pitch) { result.has(socket) }
  }

  claim every j in 0..result.size {
    every i in 0..j { not is_preferred(result[j], result[i], point) }
  }

  (left, right) = multiples_around(point.x, pitch)
  (down, up) = multiples_around(point.y, pitch)
  var ranked: List<(Int, Int, Int)> = [
    rank(left, down, point),
    rank(left, up, point),
    rank(right, down, point),
    rank(right, up, point),
  ]
  ranked.sort()
  ranked.dedup()
  ranked.map(((_, x, y)) => Point { x, y })
}

// A coordinate rounded down to a multiple of the pitch, and rounded up.
fn multiples_around(n: Coordinate, pitch: Pitch) -> (Int, Int) {
  claim is_multiple(result.0, pitch) and n - pitch < result.0 <= n
  claim is_multiple(result.1, pitch) and n <= result.1 < n + pitch
  claim every other: Int {
    if is_multiple(other, pitch) and n - pitch < other < n + pitch {
      other == result.0 or other == result.1
    }
  }

  (n.floor_div(pitch) * pitch, n.ceil_div(pitch) * pitch)
}

// Sockets are ranked by their distance from the origin, then by x, and then by y.
fn rank(x: Int, y: Int, origin: Point) -> (Int, Int, Int) {
  proved require is_within_pitch(Point { x, y }, origin, max_pitch)
  claim result.0 == squared_distance(Point { x, y }, origin) and result.1 == x and result.2 == y

  (across, along) = (x - origin.x, y - origin.y)
  (across * across + along * along, x, y)
}

// Moves all the corners alike, so that corner 0 is at the target.
fn slide(edit corners: List<Point>, target: Point) {
  proved require corners.size > 0,
    is_near_range(target),
    every corner in corners { is_near_range(corner) }
  claim is_slide(corners, old corners) and corners[0] == target

  (x, y) = (target.x - corners[0].x, target.y - corners[0].y)
  for edit corner in corners { corner = Point { x: corner.x + x, y: corner.y + y } }
}

fn margins_fit(corners: [Point], gap: Gap) -> Bool {
  proved require every corner in corners { is_near_range(corner) }
  claim result == all_fit(corners, gap)

  corners.all(corner => max(corner.x.abs(), corner.y.abs()) + gap <= max_coordinate)
}

fn is_socket(point: Point, pitch: Pitch) -> Bool { point.x % pitch == 0 and point.y % pitch == 0 }

// The rest is what the claims mean by a stop on a socket.

pub spec fn SocketStop.stop(self) -> Stop { Stop { corners: @corners, approach: @approach } }

// It has the approach and the shape of the plain stop, and is less than a pitch from it.
pub spec fn SocketStop.slides(self, plain: Stop, pitch: Int) -> Bool {
  @approach == plain.approach
    and is_slide(@corners, plain.corners)
    and is_within_pitch(@corners[0], plain.corners[0], pitch)
}

// A mover that starts within the gap stays at the plain stop, and any other takes the best slide.
pub spec fn SocketStop.is_nearest(
  self,
  plain: Stop,
  mover: Outline,
  obstacles: [Outline],
  gap: Gap,
  pitch: Pitch,
) -> Bool {
  if starts_within_gap(plain.approach) {
    @corners == plain.corners
  } else {
    is_best_slide(@corners, plain.corners, mover, obstacles, gap, pitch)
  }
}

// They're on a socket that's free, and all that would be preferred are ruled out, or they haven't
// moved, and all are ruled out.
spec fn is_best_slide(
  corners: [Point],
  plain: [Point],
  mover: Outline,
  obstacles: [Outline],
  gap: Gap,
  pitch: Pitch,
) -> Bool {
  is_slide(corners, plain)
    and ((is_choice(corners[0], plain[0], pitch)
        and all_fit(corners, gap)
        and is_clear_to(corners, mover, obstacles, gap)
        and every other: Point {
          if is_choice(other, plain[0], pitch) and is_preferred(other, corners[0], plain[0]) {
            is_ruled_out(other, plain, mover, obstacles, gap)
          }
        })
      or (corners == plain and every other: Point {
        if is_choice(other, plain[0], pitch) { is_ruled_out(other, plain, mover, obstacles, gap) }
      }))
}

// Whether the outline's margin doesn't fit at a socket, or it can't go straight there.
spec fn is_ruled_out(
  socket: Point,
  plain: [Point],
  mover: Outline,
  obstacles: [Outline],
  gap: Gap,
) -> Bool {
  any slid: List<Point> {
    is_slide(slid, plain)
      and slid[0] == socket
      and (not all_fit(slid, gap) or is_blocked_to(slid, mover, obstacles, gap))
  }
}

spec fn is_preferred(socket: Point, other: Point, origin: Point) -> Bool {
  (near, far) = (squared_distance(socket, origin), squared_distance(other, origin))
  if near != far { return near < far }
  if socket.x != other.x { return socket.x < other.x }
  socket.y < other.y
}

spec fn squared_distance(p: Point, q: Point) -> Int {
  opaque

  (p.x - q.x) * (p.x - q.x) + (p.y - q.y) * (p.y - q.y)
}

// Whether a point is one of the sockets that the origin rounds to.
spec fn is_choice(point: Point, origin: Point, pitch: Pitch) -> Bool {
  is_on_grid(point, pitch) and is_within_pitch(point, origin, pitch)
}

pub spec fn is_on_grid(point: Point, pitch: Pitch) -> Bool {
  is_multiple(point.x, pitch) and is_multiple(point.y, pitch)
}

spec fn is_multiple(n: Int, pitch: Pitch) -> Bool {
  opaque

  n.floor_mod(pitch) == 0
}

spec fn is_within_pitch(p: Point, q: Point, pitch: Int) -> Bool {
  -pitch < p.x - q.x < pitch and -pitch < p.y - q.y < pitch
}

// Whether every corner has moved just as corner 0 has.
spec fn is_slide(corners: [Point], plain: [Point]) -> Bool {
  corners.size == plain.size and plain.size > 0 and every i in 0..plain.size {
    corners[i].x - plain[i].x == corners[0].x - plain[0].x
      and corners[i].y - plain[i].y == corners[0].y - plain[0].y
  }
}

// A slide may take a corner this far out of range, before it's passed over.
spec fn is_near_range(point: Point) -> Bool {
  max(point.x.abs(), point.y.abs()) <= max_coordinate + max_pitch
}
