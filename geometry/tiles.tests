import random
import ../exact/times { deadline, ticks_per_move }
import ../tests/helpers { corner_of, Grid, moving, random_motion }
import ../tests/plain
import ./edges { edges_cross }
import ./motions { Motion, max_coordinate }
import ./rows { is_within }

fn tile_of(first: [Motion], second: [Motion]) -> Tile {
  Tile(first.map(motion => corner_of(motion)), second.map(motion => corner_of(motion)))
}

// Nothing may be ruled out, even by a limit that's the very tick at which it happens.
fn check_tile(first: [Motion], second: [Motion]) {
  tile = tile_of(first, second)
  for lane in 0..row_size {
    (a, b, c, d) = (first[lane / 4], first[lane / 4 + 1], second[lane % 4], second[lane % 4 + 1])
    if edges_cross(a.from, b.from, c.from, d.from) {
      expect ((tile.possible_crossings() >> lane) & 1) == 1
    }

    for (slot, point, start, end) in [(lane, a, c, d), (row_size + lane, c, a, b)] {
      time = plain.first_meeting(point, start, end, ticks_per_move) else continue
      for limit in [deadline(time), ticks_per_move] {
        found = tile.meetings(limit)
        expect ((found.possible >> slot) & 1) == 1 and is_within(found.keys[slot], deadline(time))
      }
    }
  }
}

fn random_leaf(edit rng: random.Rng, grid: Grid) -> List<Motion> {
  var leaf = List<Motion>()
  for _ in 0..=leaf_size { leaf.push(random_motion(edit rng, grid)) }
  leaf
}

test "floats rule out no hit" (seed: u64, grid: Grid) {
  var rng = random.new(seed)
  check_tile(random_leaf(edit rng, grid), random_leaf(edit rng, grid))
}

// Each corner is a whole number of steps along a line from the origin, and may be a unit off it.
// Cross products then cancel down to nothing but their rounding.
fn leaf_on_line(edit rng: random.Rng, x: Int, y: Int, steps: Int, is_rigid: Bool) -> List<Motion> {
  var leaf = List<Motion>(), shift = rng.between(-steps, steps), lift = rng.between(-1, 1)
  for _ in 0..=leaf_size {
    if not is_rigid {
      (shift, lift) = (rng.between(-steps, steps), rng.between(-1, 1))
    }

    (at, off) = (rng.between(-steps, steps), rng.between(-1, 1))
    leaf.push(moving(at * x, at * y + off, (at + shift) * x, (at + shift) * y + off + lift))
  }

  leaf
}

test "floats rule out no hit that only their rounding could hide" (seed: u64, is_rigid: Bool) {
  var rng = random.new(seed)
  steps = 1 << rng.between(1, 20)
  reach = (max_coordinate - 2) / (2 * steps)
  (x, y) = (rng.between(-reach, reach), rng.between(-reach, reach))
  first = leaf_on_line(edit rng, x, y, steps, is_rigid)
  check_tile(first, leaf_on_line(edit rng, x, y, steps, is_rigid))
}

test "floats leave only the real hits of one box landing on another" {
  square = [(0, 0), (10, 0), (10, 10), (0, 10), (0, 0)]
  falling = square.map(((x, y)) => moving(x + 3, y + 20, x + 3, y + 5))
  tile = tile_of(falling, square.map(((x, y)) => moving(2 * x, y, 2 * x, y)))
  expect tile.possible_crossings() == 0
  expect tile.meetings(ticks_per_move).possible == (1 << 2) | (1 << 6)
}
