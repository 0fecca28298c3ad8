# Notes

## Rules that must always hold
1. No contact or approach is missed, even one that only grazes, slides in along an edge or comes at
   the very end of the move. Shapes that already touch, or are already within the gap, are reported
   at time zero.
2. A contact or an approach that's reported is real and is the first, and the features that it names
   touch then, or are within the gap.
3. Contacts and approaches at the same moment compare equal, and any others compare in their true
   order, however close they are.
4. The safe time is never later than the first contact or approach. Unless that's at time zero, the
   shapes are apart, or outside the gap, until the safe time and at it.
5. Coordinates that are too large are refused, and all others get an exact answer, with no overflow.
6. A query's memory doesn't grow with the outlines, beyond what its answer needs. A stop may take
   64 bytes for each corner that it returns, with or without a pitch.
7. Unless the mover starts within the gap, the straight move to its stop is never within the gap of
   anything, so the next move isn't stuck at time zero. That holds with a pitch too.
8. A pitch only slides the stop, by less than one pitch along x and along y, so a pitch of 1 leaves
   it where it is. It never changes the stop's shape or its approach.
9. A stop that isn't reshaped has exactly the shape of the move's start or end. A mover that only
   slides never has a reshaped stop.

## Other rules
- Of several pairs of features that touch or come within the gap at once, any may be named. It's the
  same one on every run, and callers rely on that.
- An interior is named with corner 0 of the inner outline. An approach may name one although some
  edges are within the gap, if none touch.
- Two edges are only named together if they cross at time zero. Edges that lie along each other are
  named by their corners.
- An approach only names an edge with a corner if neither of the edge's ends is within the gap of
  that corner.
- An outline is never tested against itself, and obstacles aren't tested against each other.
- A time with a square root is in lowest terms when no factor cancels, as in `√2/2` or `2 - √2`.
  Nothing is written in front of the root, so 2√2/3 is `√8/3`.
- `Time.of` gives none for a fraction outside 0 to 1, or a denominator outside 1 to 8 × 10^18.
- A stop checks the gap before the obstacles, and its refusal names the first one that moves. An
  obstacle moves if any of its corners does, even if it ends up covering the same ground.
- A socket may be beyond the move's end, or behind its start. The slide to it from the stop with no
  pitch doesn't have to be clear.
- `is_reshaped` says yes if the mover that it's given has more or fewer corners than the stop.
- The slot in README.md's table has to take under 5 s, with its obstacles in any order. A move that
  skims with or without the gap, as the table's rail of 6,000 corners does, may take no more than
  ten times as long with it.
