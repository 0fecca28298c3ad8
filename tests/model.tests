// A slow and plain model of touching, in big integers. It uses the package's data, and none of its
// code.

import big { Integer }
import ../geometry/motions { Motion, Point }
import ./movers { Move }
import ./surds { Surd, integer, ratio, roots_of }

// start + speed t
data Line { start: Integer, speed: Integer }

fn line(first: Int, last: Int) -> Line {
  Line { start: integer(first), speed: integer(last - first) }
}

fn Line.at(self, t: Surd) -> Surd { t.scaled(@speed).plus(@start) }

// How far q is from p along each axis.
fn offsets(p: Motion, q: Motion) -> (Line, Line) {
  (line(q.from.x - p.from.x, q.to.x - p.to.x), line(q.from.y - p.from.y, q.to.y - p.to.y))
}

pub fn start_of_move() -> Surd { ratio(integer(0), integer(1)) }

// Which side of the line from start to end the point is on.
fn side(point: Motion, start: Motion, end: Motion, t: Surd) -> Int {
  (edge_x, edge_y) = offsets(start, end)
  (point_x, point_y) = offsets(start, point)
  edge_x.at(t).mul(point_y.at(t)).sub(edge_y.at(t).mul(point_x.at(t))).sign()
}

pub fn is_on_edge(point: Motion, start: Motion, end: Motion, t: Surd) -> Bool {
  (start_x, start_y) = offsets(point, start)
  (end_x, end_y) = offsets(point, end)
  start_x.at(t).sign() * end_x.at(t).sign() <= 0
    and start_y.at(t).sign() * end_y.at(t).sign() <= 0
    and side(point, start, end, t) == 0
}

// A point can only arrive on an edge as it reaches its line, or comes level with one of its ends.
pub fn first_meeting(point: Motion, start: Motion, end: Motion) -> Surd? {
  (edge_x, edge_y) = offsets(start, end)
  (start_x, start_y) = offsets(start, point)
  (end_x, end_y) = offsets(end, point)
  var candidates = roots_of(
    edge_x.speed.mul(start_y.speed).sub(edge_y.speed.mul(start_x.speed)),
    edge_x.speed.mul(start_y.start)
      .add(edge_x.start.mul(start_y.speed))
      .sub(edge_y.speed.mul(start_x.start))
      .sub(edge_y.start.mul(start_x.speed)),
    edge_x.start.mul(start_y.start).sub(edge_y.start.mul(start_x.start)),
  )

  candidates.push(start_of_move())
  for offset in [start_x, start_y, end_x, end_y] {
    candidates.append(roots_of(integer(0), offset.speed, offset.start))
  }

  earliest(candidates.filter(t => {
    t.sign() >= 0 and t.plus(integer(-1)).sign() <= 0 and is_on_edge(point, start, end, t)
  }))
}

pub fn edges_cross(one: (Motion, Motion), other: (Motion, Motion), t: Surd) -> Bool {
  (a, b) = one
  (c, d) = other
  side(a, c, d, t) * side(b, c, d, t) < 0 and side(c, a, b, t) * side(d, a, b, t) < 0
}

// Counts how often the edges wind around the point, by where they pass above it.
pub fn encloses(move: Move, point: Motion, t: Surd) -> Bool {
  var turns = 0
  for (start, end) in move.edges() {
    starts_right = offsets(point, start).0.at(t).sign() > 0
    ends_right = offsets(point, end).0.at(t).sign() > 0
    if starts_right and not ends_right and side(point, start, end, t) > 0 { turns += 1 }
    if ends_right and not starts_right and side(point, start, end, t) < 0 { turns -= 1 }
  }

  move.form is :solid and turns != 0
}

fn Move.has_corner_on(self, other: Move, t: Surd) -> Bool {
  @corners.any(corner => {
    encloses(other, corner, t)
      or other.edges().any(((start, end)) => is_on_edge(corner, start, end, t))
  })
}

// Looks at one moment alone, and so needs no roots.
pub fn are_touching(a: Move, b: Move, t: Surd) -> Bool {
  a.has_corner_on(b, t)
    or b.has_corner_on(a, t)
    or a.edges().any(one => b.edges().any(other => edges_cross(one, other, t)))
}

fn Move.corner_meetings(self, other: Move) -> List<Surd> {
  @corners.flat_map(
    corner => other.edges().filter_map(((start, end)) => first_meeting(corner, start, end))
  )
}

pub fn first_contact(a: Move, b: Move) -> Surd? {
  if are_touching(a, b, start_of_move()) { return start_of_move() }
  earliest(a.corner_meetings(b) + b.corner_meetings(a))
}

fn beside(motion: Motion, x: Int, y: Int) -> Motion {
  Motion { from, to } = motion
  Motion(Point { x: from.x + x, y: from.y + y }, Point { x: to.x + x, y: to.y + y })
}

// Outlines that together cover just the points within the gap of one: itself, a square around
// each corner, and the ground that the square's diagonals cover on the way along each edge.
pub fn margin_of(move: Move, gap: Int) -> List<Move> {
  var pieces: List<Move> = [move]
  for corner in move.corners {
    square = [(-gap, -gap), (gap, -gap), (gap, gap), (-gap, gap)]
    pieces.push(Move { corners: square.map(((x, y)) => beside(corner, x, y)), form: :solid })
  }

  for (start, end) in move.edges() {
    for y in [-gap, gap] {
      corners: List<Motion> = [
        beside(start, gap, y),
        beside(end, gap, y),
        beside(end, -gap, -y),
        beside(start, -gap, -y),
      ]
      pieces.push(Move { corners, form: :solid })
    }
  }

  pieces
}

pub fn are_near(a: Move, b: Move, gap: Int, t: Surd) -> Bool {
  margin_of(a, gap).any(piece => are_touching(piece, b, t))
}

pub fn first_approach(a: Move, b: Move, gap: Int) -> Surd? {
  earliest(margin_of(a, gap).filter_map(piece => first_contact(piece, b)))
}

fn earliest(times: [Surd]) -> Surd? {
  var best = try times.first()
  for t in times[1..] {
    if t.compare(best) < 0 { best = t }
  }

  best
}
