// Slides a stop so that its corner 0 is on a socket of a square grid.
//
// The nearest socket may be within the gap of an obstacle, or beyond one. So the straight move to
// each is searched as a move of its own, as a placing's is.

must only panic explicitly

import ./motions { Margin, Point, max_coordinate }
import ./outlines { Outline }
import ./search { Contact }
import ./stops { Stop, find_stop, is_clear, starts_of }

const max_pitch = 1_000_000

pub type Pitch = Int where 1 <= it <= max_pitch

// These are apart from GapRefusal and Stop, so that callers' patterns for those still cover them.
pub type PitchRefusal = pitch_out_of_range(Int)
pub data SocketStop { corners: List<Point>, approach: (Size, Contact)?, is_on_socket: Bool }

PitchRefusal is Shown {
  fn text(self) -> Text {
    match self {
      :pitch_out_of_range(pitch) => "a pitch of {pitch} isn't from 1 to {max_pitch}"
    }
  }
}

pub fn checked_pitch(pitch: Int) -> Pitch fails PitchRefusal {
  Pitch.of(pitch) else fail :pitch_out_of_range(pitch)
}

pub fn find_socket_stop(
  mover: Outline,
  obstacles: [Outline],
  gap: Margin,
  pitch: Pitch,
) -> SocketStop {
  proved require mover.fits(gap), every obstacle in obstacles { not obstacle.moves() }

  var stop = find_stop(mover, obstacles, gap)
  starts_near = stop.approach is some((_, contact)) and contact.time.is_zero()
  if not starts_near and not is_socket(stop.corners[0], pitch) {
    slide_to_socket(edit stop.corners, mover, obstacles, gap, pitch)
  }

  Stop { corners, approach } = take stop
  is_on_socket = is_socket(corners[0], pitch)
  SocketStop { corners, approach, is_on_socket }
}

// The corners are slid in place, since a copy would take more than a stop's 64 bytes for each.
fn slide_to_socket(
  edit corners: List<Point>,
  mover: Outline,
  obstacles: [Outline],
  gap: Margin,
  pitch: Pitch,
) {
  (origin, starts) = (corners[0], starts_of(mover))
  for socket in sockets_around(origin, pitch) {
    slide(edit corners, socket)
    if leave_room(corners, gap) and is_clear(mover, starts, corners, obstacles, gap) { return }
  }

  slide(edit corners, origin)
}

// The sockets that a point rounds to, from the most preferred.
fn sockets_around(point: Point, pitch: Pitch) -> List<Point> {
  (left, right) = (point.x.floor_div(pitch) * pitch, point.x.ceil_div(pitch) * pitch)
  (down, up) = (point.y.floor_div(pitch) * pitch, point.y.ceil_div(pitch) * pitch)
  var sockets: List<Point> = [
    Point { x: left, y: down },
    Point { x: left, y: up },
    Point { x: right, y: down },
    Point { x: right, y: up },
  ]

  sockets.sort_by(socket => {
    (x, y) = (socket.x - point.x, socket.y - point.y)
    (x * x + y * y, x, y)
  })

  sockets.dedup()
  sockets
}

// Moves all the corners alike, so that corner 0 is at the target.
fn slide(edit corners: List<Point>, target: Point) {
  (x, y) = (target.x - corners[0].x, target.y - corners[0].y)
  for edit corner in corners { corner = Point { x: corner.x + x, y: corner.y + y } }
}

fn leave_room(corners: [Point], gap: Margin) -> Bool {
  corners.all(corner => max(corner.x.abs(), corner.y.abs()) + gap <= max_coordinate)
}

fn is_socket(point: Point, pitch: Pitch) -> Bool { point.x % pitch == 0 and point.y % pitch == 0 }
