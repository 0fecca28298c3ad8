// Draws random moving outlines, for the tests of contacts and of approaches.

import math { tau }
import random
import ../contact { Form, Motion, Point, max_coordinate }
import ./helpers { Grid, random_motion }
import ./movers { Move }

// A few corners that go anywhere on the grid.
pub fn random_move(edit rng: random.Rng, grid: Grid) -> Move {
  var corners = List<Motion>()
  for _ in 0..rng.between(1, 6) { corners.push(random_motion(edit rng, grid)) }
  Move { corners, form: Form.all[rng.below(3)] }
}

// Shapes are drawn on a coarse grid, where they graze and tie. It's then scaled and shifted as far
// as the limits, where floats can't hold its points, and each point may be nudged by one unit.
pub data Scene { reach: Int, scale: Int, origin: Int, nudge: Int }

pub fn Scene.new(edit rng: random.Rng, reach: Int) -> Scene {
  room = max_coordinate - 1
  scale = [1, 1, 1001, 65_537, room / (reach + 30)][rng.below(5)]
  origin = (room - scale * (reach + 30)) * rng.between(-1, 1)
  Scene { reach, scale, origin, nudge: Int(scale > 1 and rng.chance(0.5)) }
}

fn Scene.point(self, edit rng: random.Rng, x: Int, y: Int) -> Point {
  Point {
    x: @origin + @scale * x + rng.between(-@nudge, @nudge),
    y: @origin + @scale * y + rng.between(-@nudge, @nudge),
  }
}

// A box, a ring or a star, which stays still, slides, turns or changes shape.
pub fn Scene.move(self, edit rng: random.Rng, max_corners: Int) -> Move {
  count = if rng.chance(0.4) { 4 } else { rng.between(1, max_corners) }
  (x, y) = (rng.between(-@reach, @reach), rng.between(-@reach, @reach))
  to_x = if rng.chance(0.5) { x } else { rng.between(-@reach, @reach) }
  to_y = if rng.chance(0.5) { y } else { rng.between(-@reach, @reach) }
  size = rng.between(1, if rng.chance(0.1) { 28 } else { 9 })
  dents = if rng.chance(0.3) { size } else { 0 }
  turn = if rng.chance(0.25) { rng.float() - 0.5 } else { 0.0 }
  wobble = Int(rng.chance(0.15))

  var move = Move { corners: [], form: Form.all[rng.below(3)] }
  for i in 0..count {
    angle = tau * (F64(i) + 0.5) / F64(count)
    radius = F64(size - rng.between(0, dents))
    (dx, dy) = on_circle(radius, angle)
    (to_dx, to_dy) = on_circle(radius, angle + turn)
    from = @point(edit rng, x + dx, y + dy)
    to = @point(edit rng, to_x + to_dx + rng.between(-wobble, wobble), to_y + to_dy)
    move.corners.push(Motion(from, to))
  }

  move
}

fn on_circle(radius: F64, angle: F64) -> (Int, Int) {
  (Int((radius * angle.cos()).round()), Int((radius * angle.sin()).round()))
}
