# contact
A Stet package that decides exactly when moving points, edges and outlines first touch.

A move runs from time 0 to time 1. Each corner goes in a straight line, at a steady speed, from one
whole position to another, so an outline may slide, turn or change shape. A point then meets an edge
at the root of a quadratic. The package keeps that root as it is, and compares roots with integers of
up to 256 bits. So a graze counts, a miss by the smallest amount doesn't, and ties are exact.

## Using it
Add it to your project with `stet add DIR cargo/contact`, where DIR is this folder.

```stet
import cargo/contact { Outline, Point }

fn square(x: Int, y: Int) -> List<Point> {
  [Point { x, y }, Point { x: x + 4, y }, Point { x: x + 4, y: y + 4 }, Point { x, y: y + 4 }]
}

fn main() {
  crate = Outline(square(0, 0), square(30, 0))
  pillar = Outline.still(square(14, 4))

  if contact.first_contact(crate, pillar) is some(found) {
    Console.print("{found.touch.first} meets {found.touch.second} at {found.time}")
    Console.print("stop at {found.safe_time}")
  }
}
```
```text
corner(2) meets corner(0) at 1/3
stop at 357913941/1073741824
```

demo/main.stet plans a crate's moves in a hold. Build it with `stet build demo/main.stet -o tmp/demo`.

| Call | What it gives |
|-|-|
| `Outline(from, to, form)` | An outline whose corner i goes from `from[i]` to `to[i]`. The form is `:solid` (the default), `:hollow` (just the edges) or `:path` (no closing edge). One corner makes a point. |
| `Outline.still(corners, form)` | One that doesn't move |
| `first_contact(a, b)` | The `time`, the `safe_time` and one `touch`, or none if they stay apart |
| `first_touches(a, b)` | Every pair of features that touch at that time |
| `first_obstacle(mover, obstacles)` | Which obstacle is met first, and that contact |
| `point_meets_edge(point, start, end)` | The first time for one point and one edge, each a `Motion(from, to)` |
| `t == u`, `t.compare(u)`, `t.is_zero()` | Exact comparisons of times. `Time.of(n, d)` makes one from a fraction. |
| `t.exact()`, `"{t}"`, `t.to_float()` | A time in lowest terms, such as `1/3` or `(-1 + √5)/2`, or as a close float |

- **Refusals.** Making an outline or a motion fails with a `Refusal` if a coordinate is beyond
  ±500,000,000, or if the lists of corners are empty or differ in size. The queries can't fail.
- **Features.** A feature is `:corner(i)`, `:edge(i)`, which runs from corner i to the next, or a
  solid outline's `:interior`. Outlines may be concave, and may cross themselves.
- **The safe time** is the last multiple of 1/2^30 that's strictly before the contact. The shapes are
  apart at their exact positions then, so if you round those to whole numbers, ask again about the
  rounded move. Shapes that start out touching, crossing or nested have a time and a safe time of 0.
- **A turn isn't an arc.** Corners go in straight lines, so a turning outline shrinks on the way.
  Split a large turn into several moves.

## What's proved
- A motion or an outline is refused exactly in the cases above, and otherwise keeps the corners that
  it was given.
- A contact's safe time is never later than its time, is strictly earlier unless that's 0, and is
  within 1/2^30 of it. That the time is the first contact is only tested.
- Products of up to 256 bits are compared correctly.
- No arithmetic overflows, and no index is out of range, apart from these facts, which are checked
  at run time: that the two parts of a reduced fraction and a count of windings each fit an Int,
  that a node, a leaf or an edge is within its outline and an obstacle within its list, that the
  touch chosen from a tie is one of the tie, and that the stack is deep enough to search a tree.

## What's only tested
That no contact is missed, that the one reported is the first, that its features touch, that shapes
which already touch are found, and that times compare and print correctly. The tests compare the
package with a slow model in big integers (tests/), on tiny grids where grazes and ties are common,
on those grids stretched to the limits and nudged by one unit, and across the whole range. They also
look at snapshots of each move, which need no roots. test/largest.stet runs a million corners.

Floats rule out most of what can't touch, and the allowance for their rounding is argued in
geometry/tiles.stet and tested, but not proved. tests/plain.tests keeps a plain search that does
without them, and every answer is compared with its answer, down to which touch is named.

## Speed
`first_obstacle` passes over the obstacles' boxes in vectors, and searches the few that are in the
way, nearest first. So give it the whole list, and don't call `first_contact` on each. Within a
search, moving boxes rule out most edges, and floats rule out most of the rest, 32 tests at a time.
Integers decide what's left. Each time lies between two known multiples of 1/2^30, so wide products
are only needed for ties and near ties.

These are from bench/stowage.stet and bench/main.stet, on one core:

| Job | Time |
|-|-|
| A planner's trial move: making an outline, and finding the first of 401 obstacles | 0.7 µs |
| A point and an edge | 60 ns |
| Making an outline | 2 to 3 ns a corner |
| Two outlines of 4, 32, 1000 or 100,000 corners | 0.15 µs, 0.6 µs, 2 µs or 60 µs |
| Two outlines of 4 or 100,000 corners that cross at the start | 0.2 µs or 3 µs |
| Listing 200,000 touches that happen at once | 13 ms |
| 2000 edges that skim along 2000 others, on a slope | 70 ms |

The last is the worst kind of move. Boxes don't help with it, so its time grows with the product of
the two outlines' sizes.

An outline takes 152 bytes. One with more than four corners also allocates about 25 bytes a corner,
and at least 400.
