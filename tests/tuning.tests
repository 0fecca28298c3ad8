// Compares the package's answers with the plain search's, and its approaches with the first
// contacts of the pieces of the model's margin.

import math { tau }
import random
import ../contact {
  Contact, Form, Outline, Point, Time, first_approach, first_contact, first_obstacle, first_touches,
  max_coordinate,
}
import ../geometry/motions { Motion }
import ./helpers { Grid, coordinate }
import ./model
import ./movers { Move }
import ./plain
import ./planner { Planner }

// Times that are equal may round differently if they come from different quadratics.
fn is_same(found: Contact?, expected: plain.Contact?) -> Bool {
  contact = found else return expected is none
  expected is some(other)
    and contact.time == other.time
    and contact.time.to_float() == other.time.to_float()
    and contact.safe_time == other.time.safe_time()
    and contact.touch == other.touch
}

fn check_pair(a: Move, b: Move) {
  (first, second) = (a.outline(), b.outline())
  plain_first = plain.Outline(a)
  plain_second = plain.Outline(b)
  expect is_same(first_contact(first, second), plain.first_contact(plain_first, plain_second))
  expect is_same(first_contact(second, first), plain.first_contact(plain_second, plain_first))
  expect first_touches(first, second) == plain.first_touches(plain_first, plain_second)
}

// Returns which obstacle is met.
fn check_obstacles(move: Move, obstacles: [Outline], plain_obstacles: [plain.Outline]) -> Size? {
  found = first_obstacle(move.outline(), obstacles)
  expected = plain.first_obstacle(plain.Outline(move), plain_obstacles)
  expect found?.0 == expected?.0 and is_same(found?.1, expected?.1)
  found?.0
}

test "a planner's moves get the plain answers" {
  set_time_limit(120s)
  planner = Planner(1)
  moves = planner.hold.pieces.map(piece => Move(piece.corners, piece.corners, piece.form))
  plain_obstacles = moves.map(move => plain.Outline(move))
  planner.try_moves(300, (edit _rng, move) => {
    index = check_obstacles(move, planner.hold.obstacles, plain_obstacles) else return
    check_pair(move, moves[index])
  })
}

fn scattered(edit rng: random.Rng, grid: Grid) -> Move {
  var move = Move { corners: [], form: Form.all[rng.below(3)] }
  for _ in 0..rng.between(1, if rng.chance(0.7) { 3 } else { 9 }) {
    from = Point { x: coordinate(edit rng, grid), y: coordinate(edit rng, grid) }
    to = Point { x: coordinate(edit rng, grid), y: coordinate(edit rng, grid) }
    move.corners.push(Motion(from, if rng.chance(0.25) { from } else { to }))
  }

  move
}

test "outlines whose corners go anywhere get the plain answers" (seed: u64, grid: Grid) {
  var rng = random.new(seed)
  for _ in 0..30 {
    check_pair(scattered(edit rng, grid), scattered(edit rng, grid))
  }
}

// Shapes are drawn on a coarse grid, where they graze and tie. It's then scaled and shifted as far
// as the limits, where floats can't hold its points, and each point may be nudged by one unit.
data Scene { reach: Int, scale: Int, origin: Int, nudge: Int }

fn Scene.new(edit rng: random.Rng, reach: Int) -> Scene {
  room = max_coordinate - 1
  scale = [1, 1, 1001, 65_537, room / (reach + 30)][rng.below(5)]
  origin = (room - scale * (reach + 30)) * rng.between(-1, 1)
  Scene { reach, scale, origin, nudge: Int(scale > 1 and rng.chance(0.5)) }
}

fn Scene.point(self, edit rng: random.Rng, x: Int, y: Int) -> Point {
  Point {
    x: @origin + @scale * x + rng.between(-@nudge, @nudge),
    y: @origin + @scale * y + rng.between(-@nudge, @nudge),
  }
}

// A box, a ring or a star, which stays still, slides, turns or changes shape.
fn Scene.move(self, edit rng: random.Rng, max_corners: Int) -> Move {
  count = if rng.chance(0.4) { 4 } else { rng.between(1, max_corners) }
  (x, y) = (rng.between(-@reach, @reach), rng.between(-@reach, @reach))
  to_x = if rng.chance(0.5) { x } else { rng.between(-@reach, @reach) }
  to_y = if rng.chance(0.5) { y } else { rng.between(-@reach, @reach) }
  size = rng.between(1, if rng.chance(0.1) { 28 } else { 9 })
  dents = if rng.chance(0.3) { size } else { 0 }
  turn = if rng.chance(0.25) { rng.float() - 0.5 } else { 0.0 }
  wobble = Int(rng.chance(0.15))

  var move = Move { corners: [], form: Form.all[rng.below(3)] }
  for i in 0..count {
    angle = tau * (F64(i) + 0.5) / F64(count)
    radius = F64(size - rng.between(0, dents))
    (dx, dy) = on_circle(radius, angle)
    (to_dx, to_dy) = on_circle(radius, angle + turn)
    from = @point(edit rng, x + dx, y + dy)
    to = @point(edit rng, to_x + to_dx + rng.between(-wobble, wobble), to_y + to_dy)
    move.corners.push(Motion(from, to))
  }

  move
}

fn on_circle(radius: F64, angle: F64) -> (Int, Int) {
  (Int((radius * angle.cos()).round()), Int((radius * angle.sin()).round()))
}

test "outlines of many sizes, at any scale, get the plain answers" (seed: u64) {
  var rng = random.new(seed)
  for max_corners in [8, 8, 8, 8, 20, 20, 20, 70, 150] {
    scene = Scene(edit rng, 14)
    check_pair(scene.move(edit rng, max_corners), scene.move(edit rng, max_corners))
  }
}

test "outlines of thousands of corners get the plain answers" {
  set_time_limit(120s)
  var rng = random.new(1)
  for _ in 0..12 {
    scene = Scene(edit rng, 14)
    check_pair(scene.move(edit rng, 2500), scene.move(edit rng, 40))
  }
}

test "lists of obstacles, short and long, get the plain answers" (seed: u64) {
  var rng = random.new(seed), obstacles = List<Outline>(), plain_obstacles = List<plain.Outline>()
  count = rng.below([4, 20, 80, 1200][rng.below(4)])
  scene = Scene(edit rng, 20 + count / rng.between(1, 5))
  is_still = rng.chance(0.5)
  for _ in 0..count {
    drawn = scene.move(edit rng, 9)
    move = if is_still { Move(drawn.starts(), drawn.starts(), drawn.form) } else { drawn }
    obstacles.push(move.outline())
    plain_obstacles.push(plain.Outline(move))
  }

  for _ in 0..4 {
    _ = check_obstacles(scene.move(edit rng, 9), obstacles, plain_obstacles)
  }
}

fn check_approach(move: Move, obstacles: [Outline], gap: Int) {
  mover = move.outline()
  pieces = model.margin_of(move, gap) catch _ {
    expect first_approach(mover, obstacles, gap) fails :gap_too_large(_)
    return
  }

  var expected: (Size, Time)? = none
  for piece in pieces {
    (index, contact) = first_obstacle(piece.outline(), obstacles) else continue
    if expected is some((best, time)) and (time.compare(contact.time), best) < (0, index) {
      continue
    }

    expected = (index, contact.time)
  }

  expect first_approach(mover, obstacles, gap).map(((index, found)) => (index, found.time))
    == expected
}

test "a planner's approaches are the first contacts of the margin" {
  set_time_limit(120s)
  planner = Planner(2)
  planner.try_moves(300, (edit rng, move) => {
    check_approach(move, planner.hold.obstacles, [0, 1, 50, 100, 3000][rng.below(5)])
  })
}

test "approaches at any scale are the first contacts of the margin" (seed: u64) {
  var rng = random.new(seed), obstacles = List<Outline>()
  count = rng.between(1, [1, 4, 20, 600][rng.below(4)])
  (scene, max_corners) = (Scene(edit rng, 20 + count), if count > 4 { 9 } else { 150 })
  for _ in 0..count {
    move = scene.move(edit rng, max_corners)
    obstacles.push(move.outline())
  }

  for _ in 0..6 {
    gap = scene.scale * rng.between(0, 5) + rng.between(0, 2 * scene.nudge)
    check_approach(scene.move(edit rng, max_corners), obstacles, gap)
  }
}

// Any of several tied features would be right, but callers rely on getting the same one as ever.
test "a planner's approaches name the features that they always have" {
  set_time_limit(120s)
  planner = Planner(4)
  var digest: u64 = 0
  planner.try_moves(2000, (edit rng, move) => {
    gap = [1, 50, 100, 700][rng.below(4)]
    (_, found) = first_approach(move.outline(), planner.hold.obstacles, gap) else return
    for byte in "{found.touch.first} {found.touch.second}".bytes {
      digest = (digest ^ byte) *% 0x100_0000_01b3
    }
  })

  expect digest == 10_452_894_210_859_957_109
}
