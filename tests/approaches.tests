// Tries the first approach on examples.

import ../contact {
  GapRefusal, Outline, Time, Touch, first_approach, first_obstacle, max_coordinate,
}
import ./cargo { crate, hold, path, rectangle }
import ./helpers { points }

fn approach(mover: Outline, obstacles: [Outline], gap: Int) -> Text {
  (index, found) = first_approach(mover, obstacles, gap) else return "none"
  "{index} at {found.time}"
}

fn in_hold(x: Int, y: Int, to_x: Int, to_y: Int, gap: Int) -> Text {
  approach(crate(x, y, to_x, to_y), hold(), gap)
}

test in_hold {
  1000, 1800, 9000, 1800, 0    => "1 at 7/20"
  1000, 1800, 9000, 1800, 50   => "1 at 11/32"
  3749, 1800, 3749, 4000, 50   => "none"
  3749, 1800, 9000, 1800, 50   => "1 at 1/5251"
  3749, 1800, 3749, 4000, 51   => "1 at 0"
  3749, 1800, 9000, 1800, 51   => "1 at 0"
  1000, 2550, 9000, 2550, 50   => "1 at 11/32"
  1000, 2551, 9000, 2551, 50   => "none"
  9000, 4000, 12_000, 4500, 50 => "0 at 7/12"
  2500, 1800, 2500, 1800, 1800 => "0 at 0"
}

test "an approach has a safe time, and its time compares exactly with a contact's" {
  (_, found) = first_approach(crate(1000, 1800, 9000, 1800), hold(), 50) else panic("it's blocked")
  expect "{found.safe_time}" == "369098751/1073741824"
  expect found.time == first_obstacle(crate(1050, 1800, 9050, 1800), hold())?.1.time
}

test "a point that starts near the middle of an edge is named with that edge" {
  (mover, obstacles) = (crate(1000, 1000, 1000, 3000), [path([(1600, 980)])])
  (_, found) = first_approach(mover, obstacles, 50) else panic("it's near")
  expect found.time.is_zero() and found.touch == Touch { first: :edge(0), second: :corner(0) }
  expect approach(mover, obstacles, 19) == "none"
}

test "a turning edge approaches at an irrational time" {
  mover = Outline(points([(0, 0), (100, 0)]), points([(0, 40), (80, 100)]), :path)
  expect approach(mover, [path([(50, 50)])], 5) == "0 at (41 - √1321)/8"
}

test "an obstacle may move" {
  mover = Outline(rectangle(0, 0, 10, 10), rectangle(100, 0, 10, 10))
  oncoming = Outline(rectangle(100, 0, 10, 10), rectangle(50, 0, 10, 10))
  expect approach(mover, [oncoming], 15) == "0 at 1/2"
}

test "an interior is within any gap of what's inside it, unless the outline is hollow" {
  (mover, around) = (crate(1000, 1000, 1000, 1000), rectangle(0, 0, 9000, 9000))
  expect first_approach(mover, [Outline.still(around)], each(5, 1000))?.1.touch
    == Touch { first: :corner(0), second: :interior }
  expect approach(mover, [Outline.still(around, :hollow)], 999) == "none"
}

test "a gap is refused if it's negative, or if its margin leaves the range" {
  (x, y) = each((100, 0), (0, 100), (-110, 0), (0, -110))
  (near, far) = (rectangle(0, 0, 10, 10), rectangle(x, y, 10, 10))
  mover = each(Outline(near, far), Outline(far, near))
  expect approach(mover, [], 499_999_890) == "none"

  low = each(-1, Int.min_value())
  expect first_approach(mover, [], low) fails :negative_gap(gap) and gap == low
  high = each(499_999_891, max_coordinate + 1, Int.max_value())
  expect first_approach(mover, [], high) fails :gap_too_large(wide) and wide == high
}

expect "{GapRefusal.negative_gap(-1)}" == "a gap of -1 is negative"
expect "{GapRefusal.gap_too_large(9)}" == "a gap of 9 around the mover reaches beyond ±500000000"
