// Checks README.md's rule for real turns, against cargo that goes in arcs.

import math { pi, tau }
import random
import ../contact { Form, Outline, Point, find_stop, first_approach }
import ./cargo { rectangle }
import ./helpers { points }

// What README.md says to add to the gap.
fn allowance(radius: F64, angle: F64) -> Int { Int((radius * angle * angle / 8.0 + 2.0).ceil()) }

test "a beam only approaches the post that it swings through once the gap allows for the turn" {
  beam = Outline(points([(0, 0), (1000, 0)]), points([(0, 0), (0, 1000)]), :path)
  post = [Outline.still(rectangle(600, 600, 50, 50))]
  expect first_approach(beam, post, 50) is none
  expect allowance(1000.0, pi / 2.0) == 311

  stop = find_stop(beam, post, 361)
  expect stop.approach is some((0, found)) and "{found.time}" == "239/1000"
  expect stop.corners == points([(0, 0), (762, 238)]) and stop.is_reshaped(beam)
}

data Place { x: F64, y: F64 }

// Rigid cargo, whose arms go from its pivot to its corners at the start.
data Turn { arms: List<Place>, form: Form, pivot: Place, slide: Place, angle: F64 }

// Where the end of an arm really is at a time.
fn Turn.place(self, arm: Place, t: F64) -> Place {
  (cos, sin) = ((t * @angle).cos(), (t * @angle).sin())
  Place {
    x: @pivot.x + t * @slide.x + cos * arm.x - sin * arm.y,
    y: @pivot.y + t * @slide.y + sin * arm.x + cos * arm.y,
  }
}

fn Turn.corners(self, t: F64) -> List<Point> {
  @arms.map(arm => {
    Place { x, y } = @place(arm, t)
    Point { x: Int(x.round()), y: Int(y.round()) }
  })
}

fn Turn.outline(self) -> Outline { Outline(@corners(0.0), @corners(1.0), @form) }

fn Turn.radius(self) -> F64 {
  @arms.map(arm => (arm.x * arm.x + arm.y * arm.y).sqrt()).max() else panic("it has a corner")
}

// The arm to a corner, to a point on an edge, or to one inside a solid triangle.
fn Turn.random_arm(self, edit rng: random.Rng) -> Place {
  i = rng.below(@arms.size)
  if rng.chance(0.5) or (@form is :path and i + 1 == @arms.size) { return @arms[i] }

  on_edge = between(@arms[i], @arms[(i + 1) % @arms.size], rng.float())
  if @form is not :solid or @arms.size != 3 or rng.chance(0.5) { return on_edge }
  between(on_edge, @arms[(i + 2) % 3], rng.float())
}

fn between(p: Place, q: Place, share: F64) -> Place {
  Place { x: p.x + share * (q.x - p.x), y: p.y + share * (q.y - p.y) }
}

fn random_place(edit rng: random.Rng, reach: F64) -> Place {
  Place { x: reach * (2.0 * rng.float() - 1.0), y: reach * (2.0 * rng.float() - 1.0) }
}

// Small turns come closest to the limit. Large ones go either way, by as much as two whole turns.
fn random_turn(edit rng: random.Rng, form: Form) -> Turn {
  size = [3.0, 1000.0, 1e7][rng.below(3)]
  var arms = List<Place>()
  for _ in 0..rng.between(1, 5) { arms.push(random_place(edit rng, size)) }
  Turn {
    arms,
    form,
    pivot: random_place(edit rng, size),
    slide: random_place(edit rng, size * [0.0, 0.1, 5.0][rng.below(3)]),
    angle: [0.001, 0.1, pi / 2.0, 2.0 * tau][rng.below(4)] * (2.0 * rng.float() - 1.0),
  }
}

// Each speck is as far from some point of the real cargo as it can be, and still be within the gap.
test "whatever turning cargo really comes within the gap of gets an approach" (
  seed: u64,
  form: Form,
) {
  var rng = random.new(seed)
  for _ in 0..10 {
    (turn, gap) = (random_turn(edit rng, form), [1, 50, 10_000][rng.below(3)])
    (mover, wider) = (turn.outline(), gap + allowance(turn.radius(), turn.angle))
    for _ in 0..10 {
      real = turn.place(turn.random_arm(edit rng), [0.0, 0.5, 1.0, rng.float()][rng.below(4)])
      for x in [Int(real.x.ceil()) - gap, Int(real.x.floor()) + gap] {
        for y in [Int(real.y.ceil()) - gap, Int(real.y.floor()) + gap] {
          expect first_approach(mover, [Outline.still([Point { x, y }])], wider) is not none
        }
      }
    }
  }
}

test "a small turn needs nearly all of the allowance" {
  // The tip of a beam swings across the x axis, and touches the speck as it does.
  (radius, angle) = (1e6, 0.2)
  (origin, tip) =
    (Place { x: 0.0, y: 0.0 }, Place { x: radius * 0.1.cos(), y: -radius * 0.1.sin() })
  beam = Turn { arms: [origin, tip], form: :path, pivot: origin, slide: origin, angle }.outline()
  speck = [Outline.still(points([(1_000_000, 0)]))]
  expect first_approach(beam, speck, allowance(radius, angle)) is not none
  expect first_approach(beam, speck, allowance(radius, angle) - 10) is none
}
