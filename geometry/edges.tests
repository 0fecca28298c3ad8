import random
import ../tests/helpers { Grid, is_same_time, moving, random_motion, still }
import ../tests/model
import ./motions { Point }

fn meeting(point: Motion, start: Motion, end: Motion) -> Text {
  time = first_meeting(point, start, end, ticks_per_move) else return "never"
  "{time}"
}

fn meeting_with_floor(x: Int, y: Int, to_x: Int, to_y: Int) -> Text {
  meeting(moving(x, y, to_x, to_y), still(0, 0), still(10, 0))
}

test meeting_with_floor {
  5, 1, 5, -2   => "1/3"
  5, 1, 5, 0    => "1"
  5, 2, 5, 1    => "never"
  5, 0, 5, 9    => "0"
  9, -1, 11, 1  => "1/2"
  10, -1, 11, 1 => "never"
  -3, 0, 17, 0  => "3/20"
  17, 0, -3, 0  => "7/20"
  4, 0, 6, 0    => "0"
  -3, 0, -1, 0  => "never"
}

test "an edge that has shrunk to a point is still met" {
  expect meeting(moving(0, 0, 9, 9), still(3, 3), still(3, 3)) == "1/3"
  expect meeting(moving(0, 0, 9, 8), still(3, 3), still(3, 3)) == "never"
  expect meeting(still(0, 0), moving(1, 0, -1, 0), moving(0, 1, 0, -1)) == "1/2"
}

test "a turning edge is met at an irrational time" {
  expect meeting(moving(0, 1, 1, 0), still(0, 0), moving(2, 0, 2, 2)) == "(-1 + √5)/2"
}

test "a graze counts at any scale, and a miss by one unit doesn't" {
  // A ladder slips down a wall. It stays beneath a parabola, which it touches at (n, n) halfway.
  n = each(1, 12_345_677, max_coordinate / 4)
  foot = moving(0, 0, 4 * n, 0)
  top = moving(0, 4 * n, 0, 0)
  expect meeting(still(n, n), foot, top) == "1/2"
  expect meeting(still(n, n + 1), foot, top) == "never"
}

test "the second root is found when the first is beyond the edge's end" {
  // The point is on the edge's line at 1/4 too.
  expect meeting(moving(-3, -1, 3, 0), still(0, 0), moving(2, 2, 2, -2)) == "2/3"
}

test "meetings agree with the model" (seed: u64, grid: Grid) {
  var rng = random.new(seed)
  for _ in 0..40 {
    point = random_motion(edit rng, grid)
    start = random_motion(edit rng, grid)
    end = random_motion(edit rng, grid)
    found = first_meeting(point, start, end, ticks_per_move)
    expect is_same_time(found, model.first_meeting(point, start, end))
  }
}

test "meetings agree with the model in each corner of the range" {
  set_time_limit(120s)
  corners = [(-1, -1), (-1, 1), (1, -1), (1, 1)].map(((x, y)) => Point {
    x: x * max_coordinate,
    y: y * max_coordinate,
  })

  motions = corners.flat_map(from => corners.map(to => Motion(from, to)))
  for point in motions {
    for start in motions {
      for end in motions {
        found = first_meeting(point, start, end, ticks_per_move)
        expect is_same_time(found, model.first_meeting(point, start, end))
      }
    }
  }
}

test "meetings with an edge that only slides agree with the model" (seed: u64, grid: Grid) {
  var rng = random.new(seed)
  for _ in 0..40 {
    point = random_motion(edit rng, grid)
    one = random_motion(edit rng, grid)
    other = random_motion(edit rng, grid)
    (x, y) = (other.to.x - other.from.x, other.to.y - other.from.y)
    start = moving(one.from.x, one.from.y, one.from.x + x, one.from.y + y) catch _ { continue }
    end = moving(one.to.x, one.to.y, one.to.x + x, one.to.y + y) catch _ { continue }
    found = first_meeting(point, start, end, ticks_per_move)
    expect is_same_time(found, model.first_meeting(point, start, end))
  }
}
