import random
import ../exact/times { ticks_per_move }
import ../tests/helpers {
  Grid, is_same_time, motion_that_fits, moving, random_gap, random_motion, still,
}
import ../tests/model
import ../tests/movers { Move }

fn nearing(point: Motion, start: Motion, end: Motion, gap: Gap) -> Text {
  time = first_nearing(point, start, end, ticks_per_move, gap) else return "never"
  "{time}"
}

fn nearing_floor(x: Int, y: Int, to_x: Int, to_y: Int) -> Text {
  nearing(moving(x, y, to_x, to_y), still(0, 0), still(10, 0), 2)
}

test nearing_floor {
  5, 3, 5, 0    => "1/3"
  5, 3, 5, 2    => "1"
  5, 9, 5, 3    => "never"
  5, 1, 5, 9    => "0"
  -5, 1, 15, 1  => "3/20"
  15, -1, 5, -1 => "3/10"
  -5, 2, 15, 2  => "3/20"
  -5, 3, 15, 3  => "never"
  11, 3, 13, 1  => "1/2"
  12, 3, 14, 1  => "never"
}

test "a graze of the margin counts at any scale, and a miss by one unit doesn't" {
  // A ladder slips down a wall. It stays beneath a parabola, which it touches at (n, n) halfway.
  (n, gap) = (each(1, 12_345_677, max_coordinate / 4), each(0, 1, 1_000_003))
  (foot, top) = (moving(0, 0, 4 * n, 0), moving(0, 4 * n, 0, 0))
  expect nearing(still(n + gap, n + gap), foot, top, gap) == "1/2"
  expect nearing(still(n + gap, n + gap + 1), foot, top, gap) == "never"
}

test "the widest gap reaches a point in the corner of the range" {
  (far, origin) = (max_coordinate, still(0, 0))
  expect nearing(moving(far, -far, -far, far), origin, origin, far) == "0"
  expect nearing(moving(far, -far, -far, far), origin, origin, far - 1) == "1/1000000000"
}

test "nearings agree with the model, whichever margin fits" (seed: u64, grid: Grid) {
  var rng = random.new(seed)
  for _ in 0..4 {
    gap = random_gap(edit rng, grid)
    (a, b) = (motion_that_fits(edit rng, grid, gap), motion_that_fits(edit rng, grid, gap))
    (c, d) = (random_motion(edit rng, grid), random_motion(edit rng, grid))
    expect is_same_time(
      first_nearing(a, c, d, ticks_per_move, gap),
      model.first_approach(path([a]), path([c, d]), gap),
    )
    expect is_same_time(
      first_nearing(c, a, b, ticks_per_move, gap),
      model.first_approach(path([a, b]), path([c]), gap),
    )
  }
}

fn path(corners: [Motion]) -> Move { Move { corners, form: :path } }
