// Runs outlines of a million corners, which reach the limits of the range, through each query.

import contact { Outline, Point, Time, max_coordinate }

const corners = 1_000_001
const far = max_coordinate

// A saw from one side of the range to the other. Its even corners are at the base, and its odd ones
// are the tips.
fn saw(base: Int, tip: Int) -> List<Point> {
  List.filled_by(corners, i => Point { x: 1000 * i - far, y: if i % 2 == 0 { base } else { tip } })
}

fn check(is_right: Bool, what: Str) {
  if not is_right { panic("wrong: {what}") }
}

fn main() {
  lower = Outline.still(saw(-far, 1000 - far))

  // The upper saw falls across the whole range, and all the tips meet at once.
  upper = Outline(saw(far, far - 1000), saw(1000 - far, -far))
  found = contact.first_contact(upper, lower) else panic("the tips meet")
  check(found.time == Time.of(2 * far - 2000, 2 * far - 1000), "the time at which the tips meet")

  touches = contact.first_touches(upper, lower)
  check(touches.size == corners / 2, "how many tips meet")
  for i, touch in touches {
    check(touch.first == :corner(2 * i + 1) and touch.second == touch.first, "which tips meet")
  }

  // This one stops a unit short.
  short = Outline(saw(far, far - 1000), saw(2001 - far, 1001 - far))
  check(contact.first_contact(short, lower) is none, "a miss by one unit")
  check(contact.first_obstacle(lower, [short, upper]) is some((1, _)), "the first obstacle")
}
