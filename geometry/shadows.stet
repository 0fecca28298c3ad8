// Rules out edges that skim past each other on a slope, where their boxes overlap.
//
// Seen along some direction, a run of corners casts a shadow. If one shadow is well clear of
// another, on the same side at the start of the move and at its end, then it is all the way. Any
// direction will do. It's all in integers, so it can rule out a miss by one unit.

must only panic explicitly

part proofs/shadows

import ../exact/instants { Instant, Polynomial }
import ./bounds
import ./motions { Corner, Gap, Motion, Position, max_coordinate }
import ./squares
import ./touching { are_crossed, offset_x, offset_y, is_in_move, is_near_edge, leftness, less }

// This is wide enough for the difference between two corners' moves.
type Step = Int where -4 * max_coordinate <= it <= 4 * max_coordinate

// How far a point is to the left of a direction, times that direction's length.
type Across = Int
  where -8 * max_coordinate * max_coordinate <= it <= 8 * max_coordinate * max_coordinate

data Direction { x: Step, y: Step }
data Shadow { least: Across, greatest: Across }

type When = start | end

// Whether the edges along one run of corners are surely never within the gap of those along
// another.
pub inline fn are_surely_apart(first: [Corner], second: [Corner], gap: Gap) -> Bool {
  proved require first.size > 0, second.size > 0
  claim if result { are_parted(first, second, gap) }

  heading(first[0].motion(), second[0].motion()).parts(first, second, gap)
    or chord(second).parts(first, second, gap)
    or chord(first).parts(first, second, gap)
}

// The way that one corner goes, as seen from another.
inline fn heading(corner: Motion, other: Motion) -> Direction {
  Direction {
    x: (corner.to.x - corner.from.x) - (other.to.x - other.from.x),
    y: (corner.to.y - corner.from.y) - (other.to.y - other.from.y),
  }
}

// The way from a run's first corner to its last, at the start.
inline fn chord(run: [Corner]) -> Direction {
  proved require run.size > 0

  (start, end) = (run[0].motion().from, run[run.size - 1].motion().from)
  Direction { x: end.x - start.x, y: end.y - start.y }
}

inline fn Direction.parts(self, first: [Corner], second: [Corner], gap: Gap) -> Bool {
  proved require first.size > 0, second.size > 0
  claim if result {
    @keeps_left(first, second, gap) or @keeps_left(second, first, gap)
  }

  side = @side(first, second, gap, :start)
  side != 0 and side == @side(first, second, gap, :end)
}

// This is 1 if the first shadow is clear of the second on its left, -1 if on its right, and else 0.
inline fn Direction.side(self, first: [Corner], second: [Corner], gap: Gap, when: When) -> Int {
  proved require first.size > 0, second.size > 0

  (a, b) = (@shadow(first, when), @shadow(second, when))
  Int(a.least - b.greatest > @reach(gap)) - Int(b.least - a.greatest > @reach(gap))
}

// How far the shadow of a square margin reaches beyond that of its center.
inline fn Direction.reach(self, gap: Gap) -> Int { gap * (@x.abs() + @y.abs()) }

inline fn Direction.shadow(self, run: [Corner], when: When) -> Shadow {
  proved require run.size > 0
  claim every k in 0..run.size {
    result.least <= @across(run[k].motion(), when) <= result.greatest
  }

  var least = @across(run[0].motion(), when), greatest = least
  for k in 1..run.size {
    next = @across(run[k].motion(), when)
    (least, greatest) = (min(least, next), max(greatest, next))
  }

  Shadow { least, greatest }
}

inline fn Direction.across(self, corner: Motion, when: When) -> Across {
  point = if when is :start { corner.from } else { corner.to }
  @x * point.y - @y * point.x
}
