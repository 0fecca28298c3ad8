// A query's memory shouldn't grow with how many pairs of edges meet at once.

import math { tau }
import random
import tasks
import ../contact {
  Form, Outline, Point, Time, Touch, find_socket_stop, find_stop, first_approach, first_contact,
  first_obstacle, first_touches,
}
import ./movers { Move }
import ./plain

const limits = tasks.Limits { memory: 64 << 10 }

fn ring(corners: Size, radius: F64) -> List<Point> {
  List.filled_by(corners, i => {
    angle = tau * F64(i) / F64(corners)
    Point { x: Int(radius * angle.cos()), y: Int(radius * angle.sin()) }
  })
}

// Each corner passes through the origin, at time 1 / (1 + beyond).
fn through_origin(points: [Point], beyond: Int) -> List<Point> {
  points.map(p => Point { x: -beyond * p.x, y: -beyond * p.y })
}

test "a half turn of a drum and its load takes little memory" {
  (inner, outer) = (ring(400, 1000.0), ring(400, 2000.0))
  load = Outline(inner, through_origin(inner, 1))
  drum = Outline(outer, through_origin(outer, 1), :hollow)
  expect tasks.isolated(limits, () => first_contact(load, drum)?.time) == Time.of(1, 2)
  expect tasks.isolated(limits, () => first_obstacle(load, [drum])?.1.time) == Time.of(1, 2)
}

test "an approach takes little memory, however many corners there are, or meet at once" {
  (inner, outer) = (ring(400, 1000.0), ring(400, 2000.0))
  load = Outline(inner, through_origin(inner, 1))
  drum = Outline(outer, through_origin(outer, 1), :hollow)
  expect tasks.isolated(limits, () => first_approach(load, [drum], 1)) is not none

  large = ring(20_000, 1e8)
  (closing, point) = (Outline(large, through_origin(large, 0), :hollow), [Point { x: 0, y: 0 }])
  obstacles = [Outline.still(point)]
  expect tasks.isolated(limits, () => first_approach(closing, obstacles, 1000)) is not none
}

test "a stop takes memory that fits its answer, however large the obstacles are" {
  inner = ring(each(3, 10_000), 1e7)
  load = Outline(inner, inner.map(p => Point { x: p.x + 30_000_000, y: p.y + 10_000_000 }))
  obstacles = [Outline.still(ring(20_000, 2e7), :hollow)]
  room = tasks.Limits { memory: limits.memory + 64 * inner.size }
  expect tasks.isolated(room, () => find_stop(load, obstacles, 50)).approach is not none
}

test "a stop on a socket takes no more memory than a stop may" {
  (inner, pitch) = (ring(each(3, 100_000), 1e7), each(1000, 1_000_000))
  load = Outline(inner, inner.map(p => Point { x: p.x + 30_000_000, y: p.y + 10_000_000 }))
  obstacles = [Outline.still(ring(20_000, 2e7), :hollow)]
  room = tasks.Limits { memory: limits.memory + 64 * inner.size }
  expect tasks.isolated(room, () => find_socket_stop(load, obstacles, 50, pitch)).is_on_socket
}

test "ties that come after the first contact take little memory" {
  (inner, outer) = (ring(400, 1000.0), ring(400, 2000.0))
  var bent = through_origin(inner, 1)
  bent[398] = Point { x: 3500, y: 0 }
  load = Outline(inner, bent)
  drum = Outline(outer, through_origin(outer, 1), :hollow)
  expect tasks.isolated(limits, () => first_touches(load, drum))
    == [Touch { first: :corner(398), second: :edge(398) }]
}

// The rings may be so small that their corners repeat, or that they start out touching. One corner
// may go astray, and make a contact before all the others meet.
test "outlines that collapse together get the plain answers, in memory that fits the answer" (
  seed: u64,
) {
  var rng = random.new(seed)
  (radius, beyond) = ([0.0, 2.0, 1000.0, 1e7][rng.below(4)], rng.below(3))
  inner = ring(rng.between(1, 100), radius)
  outer = ring(rng.between(1, 100), 2.0 * radius + F64(rng.below(2)))
  var inner_to = through_origin(inner, beyond)
  if rng.chance(0.5) {
    inner_to[rng.below(inner.size)] = Point { x: 4 * Int(radius), y: 0 }
  }

  (outer_to, form) = (through_origin(outer, beyond), Form.all[rng.between(1, 2)])
  (a, b) = (Move(inner, inner_to, :solid), Move(outer, outer_to, form))
  (load, drum) = (a.outline(), b.outline())
  (plain_load, plain_drum) = (plain.Outline(a), plain.Outline(b))

  expected = plain.first_contact(plain_load, plain_drum)
  found = tasks.isolated(limits, () => first_contact(load, drum))
  expect found?.time == expected?.time and found?.touch == expected?.touch
  expect tasks.isolated(limits, () => first_obstacle(load, [drum, drum, drum]))
    == found.map(contact => (0, contact))

  touches = plain.first_touches(plain_load, plain_drum)
  room = tasks.Limits { memory: limits.memory + 512 * touches.size }
  expect tasks.isolated(room, () => first_touches(load, drum)) == touches
}
