// Tries some moves of a crate in a ship's hold, and says where each would have to stop. Lengths are
// in millimeters.

import contact { Outline, Point }

fn rectangle(x: Int, y: Int, width: Int, height: Int) -> List<Point> {
  [
    Point { x, y },
    Point { x: x + width, y },
    Point { x: x + width, y: y + height },
    Point { x, y: y + height },
  ]
}

fn crate_at(x: Int, y: Int) -> List<Point> { rectangle(x, y, 1200, 800) }

const obstacle_names: List<Text> = ["the hold's wall", "the pillar"]

fn hold() -> List<Outline> {
  [
    Outline.still(rectangle(0, 0, 12_000, 6000), :hollow),
    Outline.still(rectangle(5000, 2000, 500, 500)),
  ]
}

// Returns where the crate stops, with 50 mm left for its lashings.
fn push(title: Str, from: [Point], to: [Point]) -> List<Point> {
  stop = contact.find_stop(Outline(from, to), hold(), 50)
  Console.print("{title}: stops at ({stop.corners[0].x}, {stop.corners[0].y})")
  stop.corners
}

// The deck has a lashing socket every 100 mm.
fn push_to_socket(title: Str, from: [Point], to: [Point]) {
  stop = contact.find_socket_stop(Outline(from, to), hold(), 50, 100)
  place = if stop.is_on_socket { "on a socket" } else { "between sockets" }
  Console.print("{title}: stops at ({stop.corners[0].x}, {stop.corners[0].y}), {place}")
}

fn try_move(title: Str, from: [Point], to: [Point]) {
  obstacles = hold()
  crate = Outline(from, to) catch refusal {
    Console.print("{title}: refused, since {refusal}")
    return
  }

  (index, found) = contact.first_obstacle(crate, obstacles) else {
    Console.print("{title}: clear")
    return
  }

  Console.print("{title}: meets {obstacle_names[index]} at {found.time}")
  Console.print("  that's about {found.time.to_float().to_fixed(6)}; stop at {found.safe_time}")
  for touch in contact.first_touches(crate, obstacles[index]) {
    Console.print("  the crate's {touch.first} touches its {touch.second}")
  }
}

fn main() {
  try_move("Straight at the pillar", crate_at(1000, 1800), crate_at(9000, 1800))
  try_move("Skimming the pillar", crate_at(1000, 2500), crate_at(9000, 2500))
  try_move("A millimeter higher", crate_at(1000, 2501), crate_at(9000, 2501))

  turned = [
    Point { x: 6000, y: 1500 },
    Point { x: 6960, y: 2220 },
    Point { x: 6480, y: 2860 },
    Point { x: 5520, y: 2140 },
  ]

  try_move("Turning on the way", crate_at(3000, 1000), turned)
  try_move("Into the wall", crate_at(9000, 4000), crate_at(12_000, 4500))
  try_move("From against the wall", crate_at(0, 4000), crate_at(3000, 4000))
  try_move("Far overboard", crate_at(1000, 1000), crate_at(1_000_000_000, 1000))

  stowed = push("Pushed up to the pillar", crate_at(1000, 1800), crate_at(9000, 1800))
  _ = push("And on from there", stowed, crate_at(3749, 4000))
  push_to_socket(
    "Pushed up to the pillar, to be lashed",
    crate_at(1000, 1800),
    crate_at(9000, 1800),
  )
}
