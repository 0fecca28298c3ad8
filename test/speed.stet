// Checks that moves along a sloping rail, where boxes don't help, end in good time. The limits are
// on CPU time, so that a busy machine doesn't break them.

import contact { Outline, Point, Time }
import tasks

fn check(is_right: Bool, what: Str) {
  if not is_right { panic("wrong: {what}") }
}

fn check_time(
  what: Str,
  limit: Duration,
  is_right: concurrent fn() -> Bool fails contact.GapRefusal,
) {
  began = Clock.monotonic()
  answer = tasks.isolated(tasks.Limits { cpu: :total(limit) }, () => is_right()) catch _ {
    Log.line("{what}: not done in {limit}")
    panic("too slow")
  }

  Console.print("{what}: {Clock.monotonic() - began} of {limit}")
  check(answer, what)
}

fn rail(corners: Size, x: Int, y: Int) -> List<Point> {
  List.filled_by(corners, i => Point { x: x + 1000 * i, y: y + 1000 * i })
}

fn wall(x: Int, y: Int, to_x: Int, to_y: Int) -> Outline {
  Outline.still([Point { x, y }, Point { x: to_x, y: to_y }], :path)
}

// The exact move fits the slot, but every placing is within the gap of one of its sides.
fn check_slot() {
  mover = Outline(rail(500, 0, 0), rail(500, 500_001, 500_000), :path)
  scene = [
    Outline.still(rail(1000, 200, 0), :path),
    wall(994_000, 994_100, 997_000, 997_100),
    wall(994_101, 994_000, 997_101, 997_000),
    wall(996_800, 997_200, 997_200, 996_800),
  ]

  for digits in 0..256 {
    order = [digits / 64, digits / 16 % 4, digits / 4 % 4, digits % 4]
    if order.sorted() != [0, 1, 2, 3] { continue }

    obstacles = order.map(index => scene[index])
    check_time("a slot, in the order {order}", 5s, () => {
      stop = contact.find_stop(mover, obstacles, 50)
      (index, found) = stop.approach else return false
      order[index] == 3
        and found.time == Time.of(995_900, 1_000_001)
        and stop.corners == rail(500, 0, 0)
        and not stop.is_reshaped(mover)
    })
  }
}

fn main() { check_slot() }
