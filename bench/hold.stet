// A ship's hold with cargo stowed in it, and the moves that a planner tries there. Lengths are in
// millimeters. Sizes and places are on a grid, so that grazes and ties are common.

import contact { Form, Outline, Point }
import math { tau }
import random

const length = 60_000
const width = 25_000
const grid = 100

pub data Piece { corners: List<Point>, form: Form }
pub data Trial { from: List<Point>, to: List<Point> }

// The wall is first, and then the cargo.
pub data Hold { pieces: List<Piece>, obstacles: List<Outline> }

// A shape around the origin, and a place where it touches nothing.
pub data Start { shape: List<Point>, place: Point }

pub fn Hold.new(edit rng: random.Rng, cargo_count: Size) -> Hold {
  var hold = Hold { pieces: [], obstacles: [] }
  hold.add(wall(), :hollow)

  // The rows go in first, while there's room for them.
  while hold.pieces.size <= cargo_count * 2 / 5 { hold.stow_row(edit rng) }
  while hold.pieces.size <= cargo_count {
    shape = random_shape(edit rng, crates: 0.5)
    hold.add(shifted(shape, hold.free_place(edit rng, shape)), :solid)
  }

  hold
}

fn Hold.add(edit self, take corners: List<Point>, form: Form) {
  @obstacles.push(Outline.still(corners, form))
  @pieces.push(Piece { corners, form })
}

// Stows some crates of one size, each flush against the last.
fn Hold.stow_row(edit self, edit rng: random.Rng) {
  (x, y) = crate_reach(edit rng)
  count = rng.between(3, 8)
  place = @free_place(edit rng, rectangle(count * x, y))
  for i in 0..count {
    @add(shifted(rectangle(x, y), Point { ..place, x: place.x + (2 * i + 1 - count) * x }), :solid)
  }
}

fn Hold.free_place(self, edit rng: random.Rng, shape: [Point]) -> Point {
  inside = Outline.still(@pieces[0].corners)
  loop {
    place = Point { x: grid * rng.below(length / grid), y: grid * rng.below(width / grid) }
    piece = Outline.still(shifted(shape, place))
    if contact.first_obstacle(piece, @obstacles) is none
        and contact.first_contact(piece, inside) is not none {
      return place
    }
  }
}

pub fn Hold.random_start(self, edit rng: random.Rng) -> Start {
  shape = random_shape(edit rng, crates: 0.7)
  Start { place: @free_place(edit rng, shape), shape }
}

// Half of the moves are along an axis, a quarter are on a slant, and a quarter also turn.
pub fn Start.random_move(self, edit rng: random.Rng, edit trial: Trial) {
  distance = Point { x: rng.between(100, 20_000), y: 0 }
  kind = rng.below(4)
  heading = if kind < 2 { F64(rng.below(4)) / 4.0 } else { rng.float() }
  target = sum(@place, Turn(heading).of(distance))
  turn = Turn(if kind == 3 { (2.0 * rng.float() - 1.0) * 15.0 / 360.0 } else { 0.0 })

  trial.from.clear()
  trial.to.clear()
  for corner in @shape {
    trial.from.push(sum(corner, @place))
    trial.to.push(sum(if kind == 3 { turn.of(corner) } else { corner }, target))
  }
}

// The sides are straight for 48 m, and then curve in toward the bow.
fn wall() -> List<Point> {
  side = List.filled_by(80, i => {
    x = length * i / 79
    into_bow = max(0, x - 48_000)
    Point { x, y: into_bow * into_bow / 24_000 }
  })

  var corners = copy side
  for i in 1..=14 {
    corners.push(Point { x: length, y: 6000 + (width - 12_000) * i / 15 })
  }

  for corner in reverse side { corners.push(Point { x: corner.x, y: width - corner.y }) }
  for i in reverse 1..=26 { corners.push(Point { x: 0, y: width * i / 27 }) }
  corners
}

// Of the shapes that aren't crates, five in six are concave, and the rest are rounded.
fn random_shape(edit rng: random.Rng, crates: F64) -> List<Point> {
  (x, y) = crate_reach(edit rng)
  if rng.chance(crates) {
    turn = Turn(if rng.chance(0.25) { rng.float() } else { 0.0 })
    return rectangle(x, y).map(corner => turn.of(corner))
  }

  is_concave = rng.chance(5.0 / 6.0)
  count = if is_concave { rng.between(6, 32) } else { rng.between(64, 500) }
  var corners = List<Point>()
  for i in 0..count {
    percent = if is_concave and i % 2 == 1 { rng.between(40, 80) } else { 100 }
    corners.push(Turn(F64(i) / F64(count)).of(Point { x: (x + y) * 6 * percent / 1000, y: 0 }))
  }

  corners
}

// Half of a crate's length and width.
fn crate_reach(edit rng: random.Rng) -> (Int, Int) {
  (grid * rng.between(3, 10), grid * rng.between(2, 7))
}

fn rectangle(x: Int, y: Int) -> List<Point> {
  [Point { x: -x, y: -y }, Point { x, y: -y }, Point { x, y }, Point { x: -x, y }]
}

fn shifted(shape: [Point], place: Point) -> List<Point> { shape.map(corner => sum(corner, place)) }

fn sum(p: Point, q: Point) -> Point { Point { x: p.x + q.x, y: p.y + q.y } }

type Turn { cos: F64, sin: F64 }

fn Turn.new(turns: F64) -> Turn { Turn { cos: (tau * turns).cos(), sin: (tau * turns).sin() } }

fn Turn.of(self, p: Point) -> Point {
  Point {
    x: Int((@cos * F64(p.x) - @sin * F64(p.y)).round()),
    y: Int((@sin * F64(p.x) + @cos * F64(p.y)).round()),
  }
}
