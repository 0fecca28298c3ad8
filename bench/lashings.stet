// Times a planner's million trial moves through a hold with 400 pieces in it, when it keeps a gap,
// and then the moves that suit a gap or a stop least.

import contact { Outline, Point }
import random
import ./hold { Hold, Start, Trial }
import ./rails { level, rail }

const trials = 1_000_000
const batch_size = 50
const gap = 50
const pitch = 100

// Prints the mean time, leaving out the time spent making up the moves.
fn time_trials<E>(title: Str, starts: [Start], query: fn(Trial) -> Int fails E) fails E {
  var rng = random.new(2), batch = List.filled(batch_size, Trial { from: [], to: [] })
  var spent = 0ms, digest: u64 = 0
  for _ in 0..trials / batch_size {
    for edit trial in batch {
      starts[rng.below(starts.size)].random_move(edit rng, edit trial)
    }

    began = Clock.monotonic()
    for trial in batch {
      digest = (digest ^ u64.wrap(query(trial))) *% 0x100_0000_01b3
    }

    spent += Clock.monotonic() - began
  }

  Console.print("{title}: {spent.micros() * 1000 / trials} ns a trial, digest {digest}")
}

fn time_once<E>(title: Str, query: fn() -> Int fails E) fails E {
  began = Clock.monotonic()
  answer = query()
  Console.print("{title}: {(Clock.monotonic() - began).micros()} µs, answer {answer}")
}

// Every corner comes within the gap of a tenth of the floor's edges at once.
fn time_landing(corners: Size) {
  floor = [Outline.still(rail(corners, 0, 0, level), :path)]
  landing = Outline(rail(corners, 0, 200 * corners, level), rail(corners, 0, -7, level), :path)
  time_once("a flat landing of {corners} corners, with a wide gap", () => {
    contact.first_approach(landing, floor, 50 * corners)?.1.safe_time.numerator else 0
  })
}

// A rod rises by one unit between two walls, and any rounding takes it onto one of them.
fn time_squeeze(corners: Size) {
  (x, length, unit) = (-corners, 30_000, Point { x: 1, y: 0 })
  rod = Outline(rail(corners, x, 0, unit), rail(corners, x + length, 1, unit), :path)
  obstacles = [
    Outline.still(rail(2, 1, 0, Point { x: length, y: 0 }), :path),
    Outline.still(rail(2, 1, 1, Point { x: length - corners, y: 0 }), :path),
  ]

  time_once("a stop that passes over 4000 placings of {corners} corners", () => {
    contact.find_stop(rod, obstacles, 0).corners[0].x
  })
}

fn main() {
  var rng = random.new(1), starts = List<Start>()
  stowed = Hold(edit rng, 400)
  while starts.size < 5000 {
    start = stowed.random_start(edit rng)
    var trial = Trial { from: [], to: [] }
    start.random_move(edit rng, edit trial)
    if contact.first_approach(Outline.still(trial.from), stowed.obstacles, gap) is none {
      starts.push(start)
    }
  }

  time_trials("the first approach", starts, trial => {
    found = contact.first_approach(Outline(trial.from, trial.to), stowed.obstacles, gap)
    found?.1.safe_time.numerator else -1
  })

  time_trials("the stop", starts, trial => {
    corner = contact.find_stop(Outline(trial.from, trial.to), stowed.obstacles, gap).corners[0]
    100_000 * corner.x + corner.y
  })

  time_trials("the stop on a socket", starts, trial => {
    stop = contact.find_socket_stop(Outline(trial.from, trial.to), stowed.obstacles, gap, pitch)
    100_000 * stop.corners[0].x + stop.corners[0].y
  })

  time_landing(100_000)
  for corners in [4, 10_000] { time_squeeze(corners) }
}
