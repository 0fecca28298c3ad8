// A query's memory shouldn't grow with how many pairs of edges meet at once.

import math { tau }
import tasks
import ../contact { Outline, Point, Time, Touch, first_contact, first_obstacle, first_touches }

const corners = 400
const limits = tasks.Limits { memory: 256 << 10 }

fn ring(radius: F64) -> List<Point> {
  List.filled_by(corners, i => {
    angle = tau * F64(i) / F64(corners)
    Point { x: Int(radius * angle.cos()), y: Int(radius * angle.sin()) }
  })
}

// Halfway through such a turn, every corner is at the origin.
fn half_turned(points: [Point]) -> List<Point> { points.map(p => Point { x: -p.x, y: -p.y }) }

test "a half turn of a drum and its load takes little memory" {
  load = Outline(ring(1000.0), half_turned(ring(1000.0)))
  drum = Outline(ring(2000.0), half_turned(ring(2000.0)), :hollow)
  expect tasks.isolated(limits, () => first_contact(load, drum)?.time) == Time.of(1, 2)
  expect tasks.isolated(limits, () => first_obstacle(load, [drum])?.1.time) == Time.of(1, 2)
}

test "ties that come after the first contact take little memory" {
  var bent = half_turned(ring(1000.0))
  bent[corners - 2] = Point { x: 3500, y: 0 }
  load = Outline(ring(1000.0), bent)
  drum = Outline(ring(2000.0), half_turned(ring(2000.0)), :hollow)
  expect tasks.isolated(limits, () => first_touches(load, drum))
    == [Touch { first: :corner(corners - 2), second: :edge(corners - 2) }]
}
