import random
import ../exact/times { ticks_per_move }
import ../tests/helpers {
  Grid, corner_of, motion_that_fits, moving, random_gap, random_motion, still,
}
import ./edges { edges_cross }
import ./squares { first_nearing }

fn are_apart(first: [Motion], second: [Motion], gap: Gap) -> Bool {
  are_surely_apart(first.map(corner_of), second.map(corner_of), gap)
}

test "a skim is ruled out if it misses the margin by one unit, and not if it grazes it" {
  (far, gap) = (each(1000, max_coordinate - 200), each(1, 99))
  rail = [still(-far, -far), still(0, 0), still(far, far)]
  for across in [2 * gap, 2 * gap + 1, -2 * gap, -2 * gap - 1] {
    skid = [moving(-far, across - far, 0, across), moving(0, across, far, across + far)]
    expect are_apart(skid, rail, gap) == (across.abs() > 2 * gap)
    expect are_apart(rail, skid, gap) == (across.abs() > 2 * gap)
  }
}

test "a corner that changes sides isn't ruled out" {
  expect not are_apart([moving(0, 90, 90, 0)], [still(0, 0), still(90, 90)], 1)
}

test "edges that are ruled out never cross, or come within the gap" (seed: u64, grid: Grid) {
  var rng = random.new(seed)
  for _ in 0..50 {
    gap = random_gap(edit rng, grid)
    (a, b) = (motion_that_fits(edit rng, grid, gap), motion_that_fits(edit rng, grid, gap))
    (c, d) = (random_motion(edit rng, grid), random_motion(edit rng, grid))
    if not are_apart([a, b], [c, d], gap) { continue }

    expect not edges_cross(a.from, b.from, c.from, d.from)
    for (point, start, end) in [(a, c, d), (b, c, d), (c, a, b), (d, a, b)] {
      expect first_nearing(point, start, end, ticks_per_move, gap) is none
    }
  }
}
