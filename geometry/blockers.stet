// Remembers what has blocked the moves that a stop has tried.
//
// A stop may try thousands of moves that differ by a unit or so, and what blocks one nearly always
// blocks the next. Searching one edge of the mover against one obstacle shows that, in far less
// time than a whole search. It can only show that a move is blocked, and never that it's clear.

must only panic explicitly

import ../exact/instants { Instant }
import ./hits { Touch }
import ./motions { Gap, point_at }
import ./obstacles { first_obstacle, stays_clear }
import ./outlines { Feature, Outline, ends_of }

// The latest is first. Each way of rounding may be blocked by something else, so four are kept.
pub type Blockers { latest: [Blocker?; 4] }

// An edge of the mover, and the position in the list of an obstacle that it came too near.
data Blocker { edge: Int, index: Size }

pub fn Blockers.new() -> Blockers { Blockers { latest: [none; 4] } }

pub fn Blockers.add(edit self, feature: Feature, index: Size) {
  // An edge includes the corner that it starts at.
  (:corner(edge) | :edge(edge)) = feature else return
  @latest = [Blocker { edge, index }, @latest[0], @latest[1], @latest[2]]
}

// Whether any of them blocks this move too.
pub fn Blockers.block(self, move: Outline, obstacles: [Outline], gap: Gap) -> Bool {
  proved require move.fits(gap), @are_within(move.corner_count(), obstacles.size)
  claim if result { not stays_clear(move, obstacles, gap) }

  for blocker in @latest {
    Blocker { edge, index } = blocker else break
    if is_edge_blocked(move, edge, obstacles, index, gap) { return true }
  }

  false
}

fn is_edge_blocked(move: Outline, edge: Size, obstacles: [Outline], index: Size, gap: Gap) -> Bool {
  proved require move.fits(gap), edge < move.corner_count(), index < obstacles.size
  claim if result { not stays_clear(move, obstacles, gap) }

  (start, end) = ends_of(move, edge)
  from = [point_at(start.from), point_at(end.from)]
  to = [point_at(start.to), point_at(end.to)]
  lone = Outline(from, to, :path) catch _ { never }
  (_, contact) = first_obstacle(lone, obstacles[index..index + 1], gap) else return false
  proof shares_touch(lone, move, edge, obstacles[index], contact.touch, contact.time.instant(), gap)
  true
}

pub spec fn Blockers.are_within(self, edges: Int, obstacles: Int) -> Bool {
  every blocker in @latest {
    if blocker is some(Blocker { edge, index }) { 0 <= edge < edges and index < obstacles }
  }
}

// What's within the gap of a path that's one of an outline's edges is within the gap of the
// outline.
proof fn shares_touch(
  lone: Outline,
  whole: Outline,
  edge: Int,
  obstacle: Outline,
  touch: Touch,
  t: Instant,
  gap: Gap,
) {
  spec feature = match touch.first {
    :corner(i) => Feature.corner(if i == 0 { edge } else { whole.after(edge) })
    else => Feature.edge(edge)
  }

  require lone.form is :path, lone.corner_count() == 2, whole.has(edge)
  require lone.corner(0) == whole.corner(edge), lone.corner(1) == whole.edge_end(edge)
  require touch.is_true(lone, obstacle, t, gap)

  claim Touch { first: feature, second: touch.second }.is_true(whole, obstacle, t, gap)
}
