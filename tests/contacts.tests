// Tries the first contact, its touches and the first obstacle on random outlines: against the
// model, against snapshots of the move, and against the plain search. The examples are in
// contact.tests.

import random
import ../contact {
  Contact, Feature, Form, Motion, Outline, Point, Time, Touch, first_contact, first_obstacle,
  first_touches, point_meets_edge,
}
import ./helpers { Grid, coordinate, is_same_time, moving, random_motion, still, surd_of }
import ./model
import ./movers { Move }
import ./plain
import ./planner { Planner }
import ./scenes { Scene, random_move }
import ./surds { Surd, integer, ratio }

// Most random shapes start out touching, so this usually tries again until they don't.
fn random_pair(edit rng: random.Rng, grid: Grid) -> (Move, Move) {
  loop {
    a = random_move(edit rng, grid)
    b = random_move(edit rng, grid)
    if rng.chance(0.2) or not model.are_touching(a, b, model.start_of_move()) { return (a, b) }
  }
}

fn is_true_touch(touch: Touch, a: Move, b: Move, t: Surd) -> Bool {
  match (touch.first, touch.second) {
    (:corner(i), feature) => is_at(a.corners[i], b, feature, t)
    (feature, :corner(j)) => is_at(b.corners[j], a, feature, t)
    (:edge(i), :edge(j)) => model.edges_cross(a.edges()[i], b.edges()[j], t)
    else => false
  }
}

fn is_at(point: Motion, move: Move, feature: Feature, t: Surd) -> Bool {
  match feature {
    :corner(i) => model.is_on_edge(point, move.corners[i], move.corners[i], t)
    :edge(i) => {
      (start, end) = move.edges()[i]
      model.is_on_edge(point, start, end, t)
        and not model.is_on_edge(point, start, start, t)
        and not model.is_on_edge(point, end, end, t)
    }
    :interior => model.encloses(move, point, t)
      and not move.edges().any(((start, end)) => model.is_on_edge(point, start, end, t))
  }
}

test "the first contact is the model's, and its features touch then" (seed: u64, grid: Grid) {
  var rng = random.new(seed)
  for _ in 0..4 {
    (a, b) = random_pair(edit rng, grid)
    found = first_contact(a.outline(), b.outline())
    expect is_same_time(found?.time, model.first_contact(a, b))
    expect first_contact(b.outline(), a.outline())?.time == found?.time
    if found is some(contact) {
      expect is_true_touch(contact.touch, a, b, surd_of(contact.time))
    }
  }
}

test "no snapshot shows cargo touching on its way to the safe time" (seed: u64, grid: Grid) {
  var rng = random.new(seed)
  (a, b) = random_pair(edit rng, grid)
  found = first_contact(a.outline(), b.outline())
  for step in 0..=24 {
    if model.are_touching(a, b, ratio(integer(step), integer(24))) {
      expect found is some(contact)
        and contact.time.compare(Time.of(step, 24) else panic("it's in the move")) <= 0
    }
  }

  contact = found else return
  safe = ratio(integer(contact.safe_time.numerator), integer(contact.safe_time.denominator))
  expect safe.compare(surd_of(contact.time)) <= 0
  expect model.are_touching(a, b, safe) == contact.time.is_zero()
}

test "a point starts inside a tangled outline just when the model says so" (seed: u64, grid: Grid) {
  var rng = random.new(seed)
  move = Move { ..random_move(edit rng, grid), form: :solid }
  for _ in 0..10 {
    point = Move { corners: [random_motion(edit rng, grid)], form: :path }
    found = first_contact(point.outline(), move.outline())
    expect (found?.time == Time.zero()) == model.are_touching(point, move, model.start_of_move())
    if found is some(contact) {
      expect is_true_touch(contact.touch, point, move, surd_of(contact.time))
    }
  }
}

// The corners and edges, in order around the shape.
fn features_of(move: Move) -> List<Feature> {
  var features = List<Feature>()
  for i in 0..move.corners.size {
    features.push(:corner(i))
    if i < move.edges().size { features.push(:edge(i)) }
  }

  features
}

fn expect_every_touch(a: Move, b: Move) {
  touches = first_touches(a.outline(), b.outline())
  t = model.first_contact(a, b) else {
    expect touches.is_empty()
    return
  }

  pairs = features_of(a).flat_map(first => features_of(b).map(second => Touch { first, second }))
  expected = pairs.filter(touch => is_true_touch(touch, a, b, t))
  if expected.is_empty() {
    expect touches.size == 1 and is_true_touch(touches[0], a, b, t)
  } else {
    expect touches == expected
  }
}

test "the touches are just the pairs of features that touch" (seed: u64, grid: Grid) {
  var rng = random.new(seed)
  (a, b) = random_pair(edit rng, grid)
  expect_every_touch(a, b)
}

// Random shapes are seldom nested, so this puts a small one in the way of a large and tangled one.
test "a small shape starts out touching a large one just when the model says so" (seed: u64) {
  var rng = random.new(seed), corners = List<Motion>()
  for _ in 0..rng.between(3, 9) {
    corners.push(still(6 * rng.between(-2, 2), 6 * rng.between(-2, 2)))
  }

  (large, zero) = (Move { corners, form: :solid }, model.start_of_move())
  for _ in 0..5 {
    (x, y, small) = (rng.between(-8, 8), rng.between(-8, 8), random_move(edit rng, :tiny))
    shifted = Move { ..small, corners: small.corners.map(p => still(x + p.from.x, y + p.from.y)) }
    for (a, b) in [(shifted, large), (large, shifted)] {
      touches = first_touches(a.outline(), b.outline())
      expect touches.is_empty() != model.are_touching(a, b, zero)
      expect touches.all(touch => is_true_touch(touch, a, b, zero))
      expect (first_contact(a.outline(), b.outline())?.time == Time.zero()) != touches.is_empty()
      expect_every_touch(a, b)
    }
  }
}

test "the first obstacle is the one with the least contact time" (seed: u64, grid: Grid) {
  var rng = random.new(seed)
  mover = Move { corners: [random_motion(edit rng, grid)], form: :path }.outline()
  var obstacles = List<Outline>()
  for _ in 0..5 { obstacles.push(random_move(edit rng, grid).outline()) }

  times = obstacles.map(obstacle => first_contact(mover, obstacle)?.time)
  (index, contact) = first_obstacle(mover, obstacles) else {
    expect times.all(time => time is none)
    return
  }

  expect times.find(contact.time) == index
  expect not times.any(time => time is some(t) and t.compare(contact.time) < 0)
}

// A tangled outline in a tall strip, which moves sideways by the shift.
fn tall_move(edit rng: random.Rng, left: Int, shift: Int) -> Move {
  var corners = List<Motion>()
  for i in 0..rng.between(20, 70) {
    x = left + rng.below(20)
    corners.push(moving(x, 3 * i, x + shift + rng.below(5), 3 * i + rng.between(-9, 9)))
  }

  Move { corners, form: Form.all[rng.below(3)] }
}

test "deep trees find what trying every corner against every edge does" (seed: u64) {
  var rng = random.new(seed)
  a = tall_move(edit rng, 0, rng.below(30))
  b = tall_move(edit rng, 25, 0)
  var best: Time? = none
  for (one, other) in [(a, b), (b, a)] {
    for (start, end) in other.edges() {
      for corner in one.corners {
        time = point_meets_edge(corner, start, end) else continue
        if best is none or (best is some(earlier) and time.compare(earlier) < 0) { best = time }
      }
    }
  }

  expect first_contact(a.outline(), b.outline())?.time == best
}

// Times that are equal may round differently if they come from different quadratics.
fn is_same(found: Contact?, expected: plain.Contact?) -> Bool {
  contact = found else return expected is none
  expected is some(other)
    and contact.time == other.time
    and contact.time.to_float() == other.time.to_float()
    and contact.safe_time == other.time.safe_time()
    and contact.touch == other.touch
}

fn check_pair(a: Move, b: Move) {
  (first, second) = (a.outline(), b.outline())
  plain_first = plain.Outline(a)
  plain_second = plain.Outline(b)
  expect is_same(first_contact(first, second), plain.first_contact(plain_first, plain_second))
  expect is_same(first_contact(second, first), plain.first_contact(plain_second, plain_first))
  expect first_touches(first, second) == plain.first_touches(plain_first, plain_second)
}

// Returns which obstacle is met.
fn check_obstacles(move: Move, obstacles: [Outline], plain_obstacles: [plain.Outline]) -> Size? {
  found = first_obstacle(move.outline(), obstacles)
  expected = plain.first_obstacle(plain.Outline(move), plain_obstacles)
  expect found?.0 == expected?.0 and is_same(found?.1, expected?.1)
  found?.0
}

test "a planner's moves get the plain answers" {
  set_time_limit(120s)
  planner = Planner(1)
  moves = planner.hold.pieces.map(piece => Move(piece.corners, piece.corners, piece.form))
  plain_obstacles = moves.map(move => plain.Outline(move))
  planner.try_moves(300, (edit _rng, move) => {
    index = check_obstacles(move, planner.hold.obstacles, plain_obstacles) else return
    check_pair(move, moves[index])
  })
}

fn scattered(edit rng: random.Rng, grid: Grid) -> Move {
  var move = Move { corners: [], form: Form.all[rng.below(3)] }
  for _ in 0..rng.between(1, if rng.chance(0.7) { 3 } else { 9 }) {
    from = Point { x: coordinate(edit rng, grid), y: coordinate(edit rng, grid) }
    to = Point { x: coordinate(edit rng, grid), y: coordinate(edit rng, grid) }
    move.corners.push(Motion(from, if rng.chance(0.25) { from } else { to }))
  }

  move
}

test "outlines whose corners go anywhere get the plain answers" (seed: u64, grid: Grid) {
  var rng = random.new(seed)
  for _ in 0..30 {
    check_pair(scattered(edit rng, grid), scattered(edit rng, grid))
  }
}

test "outlines of many sizes, at any scale, get the plain answers" (seed: u64) {
  var rng = random.new(seed)
  for max_corners in [8, 8, 8, 8, 20, 20, 20, 70, 150] {
    scene = Scene(edit rng, 14)
    check_pair(scene.move(edit rng, max_corners), scene.move(edit rng, max_corners))
  }
}

test "outlines of thousands of corners get the plain answers" {
  set_time_limit(120s)
  var rng = random.new(1)
  for _ in 0..12 {
    scene = Scene(edit rng, 14)
    check_pair(scene.move(edit rng, 2500), scene.move(edit rng, 40))
  }
}

test "lists of obstacles, short and long, get the plain answers" (seed: u64) {
  var rng = random.new(seed), obstacles = List<Outline>(), plain_obstacles = List<plain.Outline>()
  count = rng.below([4, 20, 80, 1200][rng.below(4)])
  scene = Scene(edit rng, 20 + count / rng.between(1, 5))
  is_still = rng.chance(0.5)
  for _ in 0..count {
    drawn = scene.move(edit rng, 9)
    move = if is_still { Move(drawn.starts(), drawn.starts(), drawn.form) } else { drawn }
    obstacles.push(move.outline())
    plain_obstacles.push(plain.Outline(move))
  }

  for _ in 0..4 {
    _ = check_obstacles(scene.move(edit rng, 9), obstacles, plain_obstacles)
  }
}
