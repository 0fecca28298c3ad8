// Tries the first approach on examples, against the model, against snapshots of the move, and
// against the first contacts of the pieces of the model's margin.

import random
import ../contact {
  Feature, Form, GapRefusal, Motion, Outline, Time, Touch, first_approach, first_obstacle,
  max_coordinate,
}
import ./cargo { crate, hold, path, rectangle }
import ./helpers { Grid, is_same_time, motion_that_fits, points, random_gap, surd_of }
import ./model
import ./movers { Move }
import ./planner { Planner }
import ./scenes { Scene, random_move }
import ./surds { integer, ratio }

fn approach(mover: Outline, obstacles: [Outline], gap: Int) -> Text {
  (index, found) = first_approach(mover, obstacles, gap) else return "none"
  "{index} at {found.time}"
}

fn in_hold(x: Int, y: Int, to_x: Int, to_y: Int, gap: Int) -> Text {
  approach(crate(x, y, to_x, to_y), hold(), gap)
}

test in_hold {
  1000, 1800, 9000, 1800, 0    => "1 at 7/20"
  1000, 1800, 9000, 1800, 50   => "1 at 11/32"
  3749, 1800, 3749, 4000, 50   => "none"
  3749, 1800, 9000, 1800, 50   => "1 at 1/5251"
  3749, 1800, 3749, 4000, 51   => "1 at 0"
  3749, 1800, 9000, 1800, 51   => "1 at 0"
  1000, 2550, 9000, 2550, 50   => "1 at 11/32"
  1000, 2551, 9000, 2551, 50   => "none"
  9000, 4000, 12_000, 4500, 50 => "0 at 7/12"
  2500, 1800, 2500, 1800, 1800 => "0 at 0"
}

test "an approach has a safe time, and its time compares exactly with a contact's" {
  (_, found) = first_approach(crate(1000, 1800, 9000, 1800), hold(), 50) else panic("it's blocked")
  expect "{found.safe_time}" == "369098751/1073741824"
  expect found.time == first_obstacle(crate(1050, 1800, 9050, 1800), hold())?.1.time
}

test "a point that starts near the middle of an edge is named with that edge" {
  (mover, obstacles) = (crate(1000, 1000, 1000, 3000), [path([(1600, 980)])])
  (_, found) = first_approach(mover, obstacles, 50) else panic("it's near")
  expect found.time.is_zero() and found.touch == Touch { first: :edge(0), second: :corner(0) }
  expect approach(mover, obstacles, 19) == "none"
}

test "a turning edge approaches at an irrational time" {
  mover = Outline(points([(0, 0), (100, 0)]), points([(0, 40), (80, 100)]), :path)
  expect approach(mover, [path([(50, 50)])], 5) == "0 at (41 - √1321)/8"
}

test "an obstacle may move" {
  mover = Outline(rectangle(0, 0, 10, 10), rectangle(100, 0, 10, 10))
  oncoming = Outline(rectangle(100, 0, 10, 10), rectangle(50, 0, 10, 10))
  expect approach(mover, [oncoming], 15) == "0 at 1/2"
}

test "an interior is within any gap of what's inside it, unless the outline is hollow" {
  (mover, around) = (crate(1000, 1000, 1000, 1000), rectangle(0, 0, 9000, 9000))
  expect first_approach(mover, [Outline.still(around)], each(5, 1000))?.1.touch
    == Touch { first: :corner(0), second: :interior }
  expect approach(mover, [Outline.still(around, :hollow)], 999) == "none"
}

test "a gap is refused if it's negative, or if its margin leaves the range" {
  (x, y) = each((100, 0), (0, 100), (-110, 0), (0, -110))
  (near, far) = (rectangle(0, 0, 10, 10), rectangle(x, y, 10, 10))
  mover = each(Outline(near, far), Outline(far, near))
  expect approach(mover, [], 499_999_890) == "none"

  low = each(-1, Int.min_value())
  expect first_approach(mover, [], low) fails :negative_gap(gap) and gap == low
  high = each(499_999_891, max_coordinate + 1, Int.max_value())
  expect first_approach(mover, [], high) fails :gap_too_large(wide) and wide == high
}

expect "{GapRefusal.negative_gap(-1)}" == "a gap of -1 is negative"
expect "{GapRefusal.gap_too_large(9)}" == "a gap of 9 around the mover reaches beyond ±500000000"

// A mover whose margin fits, and an obstacle that doesn't usually start within the gap.
fn pair_with_gap(edit rng: random.Rng, grid: Grid) -> (Move, Move, Int) {
  loop {
    gap = random_gap(edit rng, grid)
    var corners = List<Motion>()
    for _ in 0..rng.between(1, 3) { corners.push(motion_that_fits(edit rng, grid, gap)) }
    (a, b) = (Move { corners, form: Form.all[rng.below(3)] }, random_move(edit rng, grid))
    if rng.chance(0.1) or not model.are_near(a, b, gap, model.start_of_move()) {
      return (a, b, gap)
    }
  }
}

// The points of a feature, as a shape of its own.
fn part_of(move: Move, feature: Feature) -> Move {
  match feature {
    :corner(i) => Move { corners: [move.corners[i]], form: :path }
    :edge(i) => Move { corners: [move.edges()[i].0, move.edges()[i].1], form: :path }
    :interior => move
  }
}

test "the first approach is the model's, and its features are near then" (seed: u64, grid: Grid) {
  set_time_limit(120s)
  var rng = random.new(seed)
  (a, b, gap) = pair_with_gap(edit rng, grid)
  found = first_approach(a.outline(), [b.outline()], gap)?.1
  expect is_same_time(found?.time, model.first_approach(a, b, gap))
  if found is some(approach) {
    (first, second) = (part_of(a, approach.touch.first), part_of(b, approach.touch.second))
    expect model.are_near(first, second, gap, surd_of(approach.time))
  }
}

test "no snapshot shows cargo within the gap before its approach" (seed: u64, grid: Grid) {
  set_time_limit(120s)
  var rng = random.new(seed)
  (a, b, gap) = pair_with_gap(edit rng, grid)
  found = first_approach(a.outline(), [b.outline()], gap)?.1
  for step in 0..=12 {
    now = Time.of(step, 12) else panic("it's in the move")
    if found is some(approach) and approach.time.compare(now) <= 0 { break }
    expect not model.are_near(a, b, gap, surd_of(now))
  }

  approach = found else return
  safe = ratio(integer(approach.safe_time.numerator), integer(approach.safe_time.denominator))
  expect model.are_near(a, b, gap, safe) == approach.time.is_zero()
}

fn check_approach(move: Move, obstacles: [Outline], gap: Int) {
  mover = move.outline()
  pieces = model.margin_of(move, gap) catch _ {
    expect first_approach(mover, obstacles, gap) fails :gap_too_large(_)
    return
  }

  var expected: (Size, Time)? = none
  for piece in pieces {
    (index, contact) = first_obstacle(piece.outline(), obstacles) else continue
    if expected is some((best, time)) and (time.compare(contact.time), best) < (0, index) {
      continue
    }

    expected = (index, contact.time)
  }

  expect first_approach(mover, obstacles, gap).map(((index, found)) => (index, found.time))
    == expected
}

test "a planner's approaches are the first contacts of the margin" {
  set_time_limit(120s)
  planner = Planner(2)
  planner.try_moves(300, (edit rng, move) => {
    check_approach(move, planner.hold.obstacles, [0, 1, 50, 100, 3000][rng.below(5)])
  })
}

test "approaches at any scale are the first contacts of the margin" (seed: u64) {
  var rng = random.new(seed), obstacles = List<Outline>()
  count = rng.between(1, [1, 4, 20, 600][rng.below(4)])
  (scene, max_corners) = (Scene(edit rng, 20 + count), if count > 4 { 9 } else { 150 })
  for _ in 0..count {
    move = scene.move(edit rng, max_corners)
    obstacles.push(move.outline())
  }

  for _ in 0..6 {
    gap = scene.scale * rng.between(0, 5) + rng.between(0, 2 * scene.nudge)
    check_approach(scene.move(edit rng, max_corners), obstacles, gap)
  }
}

// Any of several tied features would be right, but callers rely on getting the same one as ever.
test "a planner's approaches name the features that they always have" {
  set_time_limit(120s)
  planner = Planner(4)
  var digest: u64 = 0
  planner.try_moves(2000, (edit rng, move) => {
    gap = [1, 50, 100, 700][rng.below(4)]
    (_, found) = first_approach(move.outline(), planner.hold.obstacles, gap) else return
    for byte in "{found.touch.first} {found.touch.second}".bytes {
      digest = (digest ^ byte) *% 0x100_0000_01b3
    }
  })

  expect digest == 10_452_894_210_859_957_109
}
