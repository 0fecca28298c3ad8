// Times a planner's search for a stowage plan: a million trial moves through a hold with 400 pieces
// in it, once for each round. It prints a digest of the answers, and logs the time that the package
// took, which leaves out making up the moves.

import contact { Contact, Feature, Outline, Time, Touch }
import random
import ./hold { Hold, Start, Trial }

const trials_per_round = 1_000_000
const stretch_size = 10_000
const batch_size = 50

type Planner { longest: Time = Time.zero(), contacts: Int = 0, digest: u64 = 0 }

fn Planner.try_move(edit self, trial: Trial, obstacles: [Outline]) {
  mover = Outline(trial.from, trial.to)
  (index, found) = contact.first_obstacle(mover, obstacles) else return
  if found.time.compare(@longest) > 0 { @longest = found.time }

  @contacts += 1
  @note(index)
  @note(found.safe_time.numerator)
  @note_touch(found.touch)
  if @contacts % 10 == 0 {
    for touch in contact.first_touches(mover, obstacles[index]) { @note_touch(touch) }
  }
}

// Returns the time that the package took.
fn Planner.try_stretch(
  edit self,
  edit rng: random.Rng,
  starts: [Start],
  obstacles: [Outline],
) -> Duration {
  var batch = List.filled(batch_size, Trial { from: [], to: [] }), spent = 0ms
  for _ in 0..stretch_size / batch_size {
    for edit trial in batch {
      starts[rng.below(starts.size)].random_move(edit rng, edit trial)
    }

    began = Clock.monotonic()
    for trial in batch { @try_move(trial, obstacles) }
    spent += Clock.monotonic() - began
  }

  spent
}

fn Planner.note(edit self, n: Int) { @digest = (@digest ^ u64.wrap(n)) *% 0x100_0000_01b3 }

fn Planner.note_touch(edit self, touch: Touch) {
  @note(number_of(touch.first))
  @note(number_of(touch.second))
}

fn number_of(feature: Feature) -> Int {
  match feature {
    :corner(i) => 2 * i
    :edge(i) => 2 * i + 1
    :interior => -1
  }
}

fn main() {
  rounds = Env.args().first()?.to_int() else 5
  var rng = random.new(1)
  stowed = Hold(edit rng, 400)
  var starts = List<Start>()
  for _ in 0..5000 { starts.push(stowed.random_start(edit rng)) }

  // The machine's other work comes and goes, so the best stretch varies less than the mean.
  var planner = Planner {}, stretches = List<Duration>()
  for _ in 0..rounds * trials_per_round / stretch_size {
    stretches.push(planner.try_stretch(edit rng, starts, stowed.obstacles))
  }

  Console.print("{planner.contacts} contacts, the latest at {planner.longest}")
  Console.print("digest {planner.digest}")
  mean = stretches.sum(spent => spent.micros()) * 1000 / (rounds * trials_per_round)
  best = (stretches.min() else 0ms).micros() * 1000 / stretch_size
  Log.line("{mean} ns a trial, and {best} ns at best")
}
