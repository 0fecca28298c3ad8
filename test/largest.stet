// Runs outlines of a million corners, which reach the limits of the range, through each query.

import contact { Outline, Point, Time, max_coordinate }

const corners = 1_000_001
const far = max_coordinate

// A saw from one side of the range to the other. Its even corners are at the base, and its odd ones
// are the tips.
fn saw(base: Int, tip: Int) -> List<Point> {
  List.filled_by(corners, i => Point { x: 1000 * i - far, y: if i % 2 == 0 { base } else { tip } })
}

// A saw across the middle of the range, whose tips are 1000 below its base.
fn narrow_saw(base: Int) -> List<Point> {
  List.filled_by(corners, i => Point { x: 500 * i - far / 2, y: base - i % 2 * 1000 })
}

fn check(is_right: Bool, what: Str) {
  if not is_right { panic("wrong: {what}") }
}

fn main() {
  lower = Outline.still(saw(-far, 1000 - far))

  // The upper saw falls across the whole range, and all the tips meet at once.
  upper = Outline(saw(far, far - 1000), saw(1000 - far, -far))
  found = contact.first_contact(upper, lower) else panic("the tips meet")
  check(found.time == Time.of(2 * far - 2000, 2 * far - 1000), "the time at which the tips meet")

  touches = contact.first_touches(upper, lower)
  check(touches.size == corners / 2, "how many tips meet")
  for i, touch in touches {
    check(touch.first == :corner(2 * i + 1) and touch.second == touch.first, "which tips meet")
  }

  // This one stops a unit short.
  short = Outline(saw(far, far - 1000), saw(2001 - far, 1001 - far))
  check(contact.first_contact(short, lower) is none, "a miss by one unit")
  check(contact.first_obstacle(lower, [short, upper]) is some((1, _)), "the first obstacle")

  // With this gap, each tip comes near 100,000 others at once. The upper saw's margin has to fit.
  gap = 100_000_000
  falling = Outline(narrow_saw(far - gap), narrow_saw(gap + 1000 - far))
  (_, near) = contact.first_approach(falling, [lower], gap) else panic("the tips come near")
  check(near.time == Time.of(2 * far - 2 * gap - 2000, 2 * far - 2 * gap - 1000), "the approach")

  stop = contact.find_stop(falling, [lower], gap)
  check(stop.corners == narrow_saw(gap + 2001 - far), "the stop")
  resting = Outline(narrow_saw(far - gap), stop.corners)
  check(contact.first_approach(resting, [lower], gap) is none, "a miss of the margin by one unit")

  // The nearest socket is a unit lower, which is within the gap.
  lashed = contact.find_socket_stop(falling, [lower], gap, 1000)
  check(lashed.is_on_socket and lashed.corners == narrow_saw(gap + 3000 - far), "the socket")
  check(not stop.is_reshaped(falling) and not lashed.is_reshaped(falling), "the shape of a slide")
}
