// What a cargo planner does with the package, for the tests of each kind of query.

import random
import ../bench/hold { Hold, Trial }
import ../contact { Contact, Outline, Point, find_stop, first_approach }
import ./movers { Move }

// A hold with 400 pieces stowed in it, and the random numbers that follow.
pub type Planner { pub readonly hold: Hold, rng: random.Rng }

pub fn Planner.new(seed: u64) -> Planner {
  var rng = random.new(seed)
  hold = Hold(edit rng, 400)
  Planner { hold, rng }
}

// Checks some trial moves through the hold. A check may draw its gap or its pitch as well.
pub fn Planner.try_moves<E>(self, count: Size, check: fn(edit random.Rng, Move) fails E) {
  var rng = @rng, trial = Trial { from: [], to: [] }
  for _ in 0..count {
    @hold.random_start(edit rng).random_move(edit rng, edit trial)
    check(edit rng, Move(trial.from, trial.to, :solid))
  }
}

// Unless the mover starts within the gap, it can stay at its stop, and go back from there.
pub fn expect_can_back_out(
  move: Move,
  stop: [Point],
  approach: (Size, Contact)?,
  obstacles: [Outline],
  gap: Int,
) {
  if approach is some((_, found)) and found.time.is_zero() { return }

  starts = move.starts()
  expect first_approach(Outline.still(stop, move.form), obstacles, gap) is none
  expect find_stop(Outline(stop, starts, move.form), obstacles, gap).corners == starts
}
