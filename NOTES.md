# Notes

## Open questions about the spec
- **Is an outline filled?** The spec doesn't say. It's solid unless the caller says otherwise, so a
  shape that starts wholly inside another is "already touching". A hold's wall is `:hollow`.
- **How large is too large?** A coordinate may be from -500,000,000 to 500,000,000. That's about the
  most for which a quadratic's coefficients fit one word, and its discriminant two.
- **How close is the safe time?** It's the last multiple of 1/2^30 that's strictly before the
  contact. For shapes that already touch there's no such time, so it's 0, like the contact.
- **Are shapes that touch at the start, and then part, in contact?** Yes, at time zero, as the spec
  says. So a planner can't ask this package to slide cargo along a wall that it already rests on.
- **Should the package say where to stop, in whole positions?** It only gives a time. At the safe
  time each corner is less than a unit from where it is at the contact, along each axis, so rounding
  to the nearest whole position often makes the shapes touch, and every later move from there is
  then stopped at time zero. The demo's first move is safe at x = 3799.999997, and touches at 3800.
  The alternative is a call that gives the last whole position that's clear.
- **How many corners must the worst moves cope with?** The spec sets no size. Their time grows with
  the product of the outlines' sizes. Skimming along a slope takes 18 s with 30,000 corners each,
  and a half turn of a drum and its load takes 45 s with 12,000. Either can also hold up the search
  for an earlier contact elsewhere. Doing better would take tighter shapes than upright boxes.

## Rules that must always hold
1. No contact is missed, even one that only grazes, slides in along an edge or comes at the very
   end of the move.
2. A contact that's reported is real and is the first, and the features that it names touch then.
3. Contacts at the same moment compare equal, and any others compare in their true order, however
   close they are.
4. The safe time is never later than the first contact. Unless the shapes start out touching, they
   are apart until then, and at that time.
5. Shapes that already touch are reported at time zero.
6. Coordinates that are too large are refused, and all others get an exact answer, with no overflow.
7. A query's memory doesn't grow with the outlines, beyond what its answer needs.

## Other rules
- A solid outline that crosses itself includes every area that it winds around, even twice.
- Of several touches at once, `first_contact` may name any, and names the same one on every run.
- Of several obstacles that are met at once, `first_obstacle` names the earliest in the list.
- An interior is only named if no edges touch, and then with corner 0 of the inner outline.
- Two edges are only named together if they cross at time zero. Edges that lie along each other are
  named by their corners.
- An outline is never tested against itself, and obstacles aren't tested against each other.
- A time with a square root is in lowest terms when no factor cancels, as in `√2/2` or `2 - √2`.
  Nothing is written in front of the root, so 2√2/3 is `√8/3`.
- `Time.of` gives none for a fraction outside 0 to 1, or a denominator outside 1 to 8 × 10^18.
