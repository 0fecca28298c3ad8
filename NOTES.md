# Notes

## Open questions about the spec
- **Does "no more than ten times as long with a gap" cover every move?** It's taken to cover the
  ticket's skim, and others that pass near the obstacle with or without the gap. A wide gap can make
  a skim of a move that keeps well away from a slope. That then takes about as long as any skim,
  which may be far more than ten times as long as it took with no gap.

## Rules that must always hold
1. No contact is missed, even one that only grazes, slides in along an edge or comes at the very
   end of the move.
2. A contact that's reported is real and is the first, and the features that it names touch then.
3. Contacts at the same moment compare equal, and any others compare in their true order, however
   close they are.
4. The safe time is never later than the first contact. Unless the shapes start out touching, they
   are apart until then, and at that time.
5. Shapes that already touch are reported at time zero.
6. Coordinates that are too large are refused, and all others get an exact answer, with no overflow.
7. A query's memory doesn't grow with the outlines, beyond what its answer needs. A stop may take
   64 bytes for each corner that it returns, with or without a pitch.
8. An approach is real and is the first, and the features that it names are within the gap then.
   None is missed, even one that only grazes the margin. Rules 3 to 7 cover approaches too.
9. Unless the mover starts within the gap, the straight move to its stop is never within the gap of
   anything, so the next move isn't stuck at time zero. That holds with a pitch too.
10. A pitch only slides the stop, by less than one pitch along x and along y. It never changes its
    shape.
11. With a pitch of 1, the corners and the approach are those of the stop with no pitch.
12. Existing programs work unchanged, with the same answers, down to the features that are named.
    Ordinary moves are as fast as before.
13. A stop that isn't reshaped has exactly the shape of the move's start or end. A mover that only
    slides never has a reshaped stop.

## Other rules
- A solid outline that crosses itself includes every area that it winds around, even twice.
- Of several touches at once, `first_contact` may name any, and names the same one on every run.
- Of several obstacles that are met at once, `first_obstacle` names the earliest in the list.
- An interior is only named if no edges touch, and then with corner 0 of the inner outline.
- Two edges are only named together if they cross at time zero. Edges that lie along each other are
  named by their corners.
- An outline is never tested against itself, and obstacles aren't tested against each other.
- A time with a square root is in lowest terms when no factor cancels, as in `√2/2` or `2 - √2`.
  Nothing is written in front of the root, so 2√2/3 is `√8/3`.
- `Time.of` gives none for a fraction outside 0 to 1, or a denominator outside 1 to 8 × 10^18.
- Of several obstacles that come within the gap at once, the earliest in the list is named. Of
  several pairs of features, any may be, and it's the same one on every run.
- An approach only names an edge with a corner if neither of the edge's ends is within the gap of
  that corner. It may name an interior although some edges are within the gap, if none touch.
- The stop checks the gap before the obstacles, and its refusal names the first one that moves. An
  obstacle moves if any of its corners does, even if it ends up covering the same ground.
- A pitch is checked last, after the gap and the obstacles.
- A socket may be beyond the move's end, or behind its start. It's the straight move from the start
  that has to be clear, and not the slide from the stop with no pitch.
- The slot in README.md's table has to take under 5 s, with its obstacles in any order. The skim of
  6,000 corners may take no more than ten times as long with a gap as without.
- `is_reshaped` goes by the mover that it's given, and says yes if that has more or fewer corners
  than the stop.
