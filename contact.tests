import ./tests/helpers { points }

// The corners go counterclockwise from the bottom left, so the edges are the bottom, the right, the
// top and the left.
fn box(x: Int, y: Int, size: Int) -> List<Point> {
  points([(x, y), (x + size, y), (x + size, y + size), (x, y + size)])
}

fn described(found: Contact?) -> Text {
  contact = found else return "clear"
  "{contact.touch.first} and {contact.touch.second} at {contact.time}"
}

// A small diamond moves near a box from (0, 0) to (10, 10).
fn diamond_near_box(x: Int, y: Int, to_x: Int, to_y: Int) -> Text {
  diamond = Outline(
    points([(x, y - 1), (x + 1, y), (x, y + 1), (x - 1, y)]),
    points([(to_x, to_y - 1), (to_x + 1, to_y), (to_x, to_y + 1), (to_x - 1, to_y)]),
  )

  described(first_contact(diamond, Outline.still(box(0, 0, 10))))
}

test diamond_near_box {
  -4, 5, 5, 5          => "corner(1) and edge(3) at 1/3"
  -4, 5, -1, 5         => "corner(1) and edge(3) at 1"
  -4, 5, -2, 5         => "clear"
  5, 20, 5, -1_000_000 => "corner(0) and edge(2) at 3/333340"
  12, 12, 9, 9         => "edge(3) and corner(2) at 1/2"
  -4, 11, 20, 11       => "corner(0) and corner(3) at 1/6"
  -4, 12, 20, 12       => "clear"
  -1, 5, -9, 5         => "corner(1) and edge(3) at 0"
}

test "edges that already cross are reported at time zero" {
  across = Outline(points([(-5, 0), (5, 0)]), points([(-5, 90), (5, 90)]), :path)
  upright = Outline.still(points([(0, -5), (0, 5)]), :path)
  contact = first_contact(across, upright) else panic("they cross")
  expect described(contact) == "edge(0) and edge(0) at 0" and contact.safe_time.numerator == 0
}

test "squares that start out crossed have two touches, and the contact names one" {
  (lower, upper) = (Outline.still(box(0, 0, 10)), Outline.still(box(5, 5, 10)))
  expect first_touches(lower, upper)
    == [Touch { first: :edge(1), second: :edge(0) }, Touch { first: :edge(2), second: :edge(3) }]
  expect described(first_contact(lower, upper)) == "edge(1) and edge(0) at 0"
}

test "a shape inside a solid one already touches it, and is free inside a hollow one" {
  crate = Outline(box(4, 4, 2), box(12, 5, 2))
  solid = Outline.still(each(box(0, 0, 10), box(0, 0, 10).reversed()))
  expect described(first_contact(crate, solid)) == "corner(0) and interior at 0"
  expect described(first_contact(solid, crate)) == "interior and corner(0) at 0"
  expect first_contact(crate, Outline.still(box(0, 0, 10), :hollow))?.time == Time.of(1, 2)
}

test "a notch isn't inside, even level with the corners" {
  notched = Outline.still(points([(0, 0), (9, 0), (9, 9), (6, 9), (5, 4), (4, 9), (0, 9)]))
  expect first_contact(Outline.still(points([(5, each(5..11))])), notched) is none
  expect first_contact(Outline.still(points([(2, 4)])), notched)?.touch.second == :interior
}

test "a star's middle is wound twice, and is inside it" {
  star = points([(0, 100), (59, -81), (-95, 31), (95, 31), (-59, -81)])
  rising = Outline(points([(0, 0)]), points([(0, 62)]))
  expect described(first_contact(rising, Outline.still(star))) == "corner(0) and interior at 0"
  expect described(first_contact(rising, Outline.still(star, :hollow)))
    == "corner(0) and edge(2) at 1/2"
}

test "a path has no closing edge, and its last corner counts" {
  cup = points([(0, 10), (0, 0), (10, 0), (10, 10)])
  drop = Outline(points([(5, 20)]), points([(5, 0)]))
  expect described(first_contact(drop, Outline.still(cup, :path))) == "corner(0) and edge(1) at 1"
  expect described(first_contact(drop, Outline.still(cup, :hollow)))
    == "corner(0) and edge(3) at 1/2"

  lid = Outline(points([(9, 20), (11, 20)]), points([(9, 0), (11, 0)]), :path)
  expect described(first_contact(lid, Outline.still(cup, :path))) == "edge(0) and corner(3) at 1/2"
}

test "contacts at the same irrational time are equal" {
  origin = Point { x: 0, y: 0 }
  found = [1, 200_000_000].map(n => {
    point_meets_edge(
      Motion(Point { x: 0, y: n }, Point { x: n, y: 0 }),
      Motion(origin, origin),
      Motion(Point { x: 2 * n, y: 0 }, Point { x: 2 * n, y: 2 * n }),
    ) else panic("they meet")
  })

  expect found[0] == found[1] and "{found[1]}" == "(-1 + √5)/2"
}

// A box of size 4 drops onto one from (0, 0) to (10, 10).
fn landing_at(x: Int) -> Text {
  touches = first_touches(Outline(box(x, 11, 4), box(x, 8, 4)), Outline.still(box(0, 0, 10)))
  touches.map(touch => "{touch.first} on {touch.second}").join(", ")
}

test landing_at {
  3  => "corner(0) on edge(2), corner(1) on edge(2)"
  0  => "corner(0) on corner(3), corner(1) on edge(2)"
  8  => "corner(0) on edge(2), edge(0) on corner(2)"
  10 => "corner(0) on corner(2)"
  11 => ""
}

test "the first obstacle is the one met soonest, or the first listed of a tie" {
  mover = Outline(box(0, 0, 4), box(30, 0, 4))
  obstacles =
    [box(20, 0, 4), box(10, 9, 4), box(14, 4, 4), box(14, -4, 4)].map(b => Outline.still(b))
  (index, contact) = first_obstacle(mover, obstacles) else panic("the way is blocked")
  expect index == 2 and described(contact) == "corner(2) and corner(0) at 1/3"
  expect first_obstacle(mover, obstacles[1..2]) is none and first_obstacle(mover, []) is none
}

test "obstacles that are met within one tick are still put in order" {
  // These are met at 1/999,999,999 and at 1/1,000,000,000.
  far = max_coordinate
  mover = Outline(points([(-far, 0)]), points([(far - 1, 0)]))
  later = Outline.still(points([(1 - far, 0)]))
  sooner = Outline(points([(1 - far, 0)]), points([(-far, 0)]))
  expect first_contact(mover, later)?.safe_time == first_contact(mover, sooner)?.safe_time
  expect first_obstacle(mover, [later, sooner]) is some((1, _))
  expect first_obstacle(mover, [sooner, later]) is some((0, _))
}

test "the earliest listed of a tie is found anywhere in a long list of obstacles in the way" {
  mover = Outline(box(0, 0, 4), box(20_000, 0, 4))
  first = each(0, 7, 8, 63, 64, 511, 512, 1098)
  nearest = each(box(10, 1, 4), box(2, 1, 4), box(-9, -9, 20))
  var obstacles = List<Outline>()
  for i in 0..1100 {
    obstacles.push(
      Outline.still(if i == first or i == 1099 { nearest } else { box(15_000 - i, 0, 4) })
    )
  }

  expect first_obstacle(mover, obstacles)?.0 == first
}

test "an interior is only listed if no edges touch" {
  solid = Outline.still(box(0, 0, 10))
  expect first_touches(Outline(box(4, 4, 2), box(12, 4, 2)), solid)
    == [Touch { first: :corner(0), second: :interior }]
  expect first_touches(Outline.still(points([(4, 4), (4, 10)])), solid)
    == [Touch { first: :corner(1), second: :edge(2) }]
}

test "a frame that grows to the limits never meets what's inside it" {
  frame = Outline(
    box(-100, -100, 200),
    box(-max_coordinate, -max_coordinate, 2 * max_coordinate),
    :hollow,
  )
  inside = Outline.still(List.filled_by(each(5, 33), i => Point { x: i, y: i % 2 }))
  expect first_contact(frame, inside) is none and first_contact(inside, frame) is none
}
