# contact
A Stet package that decides exactly when moving points, edges and outlines first touch.

A move runs from time 0 to time 1. Each corner goes in a straight line, at a steady speed, from one
whole position to another, so an outline may slide, turn or change shape. A point then meets an edge
at the root of a quadratic. The package keeps that root as it is, and compares roots with integers of
up to 256 bits. So a graze counts, a miss by the smallest amount doesn't, and ties are exact.

## Using it
Add it to your project with `stet add DIR cargo/contact`, where DIR is this folder.

```stet
import cargo/contact { Outline, Point }

fn square(x: Int, y: Int) -> List<Point> {
  [Point { x, y }, Point { x: x + 4, y }, Point { x: x + 4, y: y + 4 }, Point { x, y: y + 4 }]
}

fn main() {
  crate = Outline(square(0, 0), square(30, 0))
  pillar = Outline.still(square(14, 4))

  if contact.first_contact(crate, pillar) is some(found) {
    Console.print("{found.touch.first} meets {found.touch.second} at {found.time}")
    Console.print("stop at {found.safe_time}")
  }
}
```
```text
corner(2) meets corner(0) at 1/3
stop at 357913941/1073741824
```

demo/main.stet plans a crate's moves in a hold. Build it with `stet build demo/main.stet -o tmp/demo`.

| Call | What it gives |
|-|-|
| `Outline(from, to, form)` | An outline whose corner i goes from `from[i]` to `to[i]`. The form is `:solid` (the default), `:hollow` (just the edges) or `:path` (no closing edge). One corner makes a point. |
| `Outline.still(corners, form)` | One that doesn't move |
| `first_contact(a, b)` | The `time`, the `safe_time` and one `touch`, or none if they stay apart |
| `first_touches(a, b)` | Every pair of features that touch at that time |
| `first_obstacle(mover, obstacles)` | Which obstacle is met first, and that contact |
| `point_meets_edge(point, start, end)` | The first time for one point and one edge, each a `Motion(from, to)` |
| `t == u`, `t.compare(u)`, `t.is_zero()` | Exact comparisons of times. `Time.of(n, d)` makes one from a fraction. |
| `t.exact()`, `"{t}"`, `t.to_float()` | A time in lowest terms, such as `1/3` or `(-1 + √5)/2`, or as a close float |

- **Refusals.** Making an outline or a motion fails with a `Refusal` if a coordinate is beyond
  ±500,000,000, or if the lists of corners are empty or differ in size. The queries can't fail.
- **Features.** A feature is `:corner(i)`, `:edge(i)`, which runs from corner i to the next, or a
  solid outline's `:interior`. Outlines may be concave, and may cross themselves.
- **The safe time** is the last multiple of 1/2^30 that's strictly before the contact. The shapes are
  apart at their exact positions then, so if you round those to whole numbers, ask again about the
  rounded move. Shapes that start out touching, crossing or nested have a time and a safe time of 0.
- **A turn isn't an arc.** Corners go in straight lines, so a turning outline shrinks on the way.
  Split a large turn into several moves.

## What's proved
Here two outlines *touch* when a corner of one is on a corner or an edge of the other, or when, at
time 0, two of their edges cross or a corner of one is inside the other, which is solid.

- **No touch is missed.** If `first_contact` gives none, the outlines never touch. That covers every
  shortcut: the boxes, the trees, and the floats with their rounding.
- **A contact is real, and is the first.** The features that it names touch at its time, and nothing
  touches sooner. Outlines that touch at the start get time 0. An interior is only named if no edges
  touch.
- **The safe time** is strictly before every touch, unless the contact is at time 0, and then it's
  0. It's within 1/2^30 of the contact.
- **`first_touches`** lists just the pairs of corners and edges that touch at the first contact, or
  if there are none, one that names an interior. It's empty only if the outlines never touch.
- **`first_obstacle`** gives a real contact with the obstacle that it names, or none if the mover
  touches none. No obstacle is touched sooner, and none that's earlier in the list is touched as
  soon.
- **`point_meets_edge`** gives the first time that the point is on the edge, or none if it never is.
- **Times** are equal just when they're the same number, and otherwise compare in their true order.
  `Time.of(n, d)` is n/d, and `t.exact()` is the same number as t.
- **Refusals.** A motion or an outline is refused exactly in the cases above, and otherwise keeps
  the corners that it was given.
- **Every query ends, and nothing panics.** No arithmetic overflows, and no index is out of range.
  None of this rests on a check at run time.

The claims on the queries are in contact.stet. What they mean by a time and by a touch is defined in
exact/instants.stet, geometry/touching.stet and geometry/hits.stet, in unbounded integers. The steps
of the proofs are in exact/proofs/ and geometry/proofs/.

### Where the proofs stop
- They take it as given that outlines which start apart can't come to cross, or to lie one inside
  the other, before a corner meets an edge. That's a fact of geometry, which no change to the code
  can break. The tests look at snapshots of each move, which don't rely on it.
- "Never" and "sooner" range over every fraction and every root of a quadratic, and not over all
  real numbers. A point can only come to meet an edge at such a time.
- "Inside" means that the edges' winding number, counted along a ray, isn't zero.
- The caller has to leave enough memory, and enough stack for a search, whose depth is bounded.
- They say that a query ends, and not how soon. The worst moves are under Speed, below.

## What's only tested
- That `t.exact()` is in lowest terms, how a time prints, and how close `t.to_float()` is.
- That `first_touches` is in order, and has no touch twice.
- Which of several tied touches is named, and that an interior is named with corner 0.
- Which reason, and which point, a refusal names.
- How much memory a query takes.

The tests also check what's proved, in case a definition is wrong. They compare the package with a
slow model in big integers (tests/), on tiny grids where grazes and ties are common, on those grids
stretched to the limits and nudged by one unit, and across the whole range. tests/plain.tests keeps
a plain search that does without floats, and every answer is compared with its answer, down to which
touch is named. test/largest.stet runs a million corners.

## Speed
`first_obstacle` passes over the obstacles' boxes in vectors, and searches the few that are in the
way, nearest first. So give it the whole list, and don't call `first_contact` on each. Within a
search, moving boxes rule out most edges, and floats rule out most of the rest, 32 tests at a time.
Integers decide what's left. Each time lies between two known multiples of 1/2^30, so wide products
are only needed for ties and near ties.

These are from bench/stowage.stet and bench/main.stet, on one core:

| Job | Time |
|-|-|
| A planner's trial move: making an outline, and finding the first of 401 obstacles | 0.7 µs |
| A point and an edge | 60 ns |
| Making an outline | 2 to 3 ns a corner |
| Two outlines of 4, 32, 1000 or 100,000 corners | 0.15 µs, 0.6 µs, 2 µs or 60 µs |
| Two outlines of 4 or 100,000 corners that cross at the start | 0.2 µs or 3 µs |
| Listing 200,000 touches that happen at once | 25 ms |
| 2000 edges that skim along 2000 others, on a slope | 70 ms |
| 2000 corners that meet 2000 others at one point, as in a half turn of a drum and its load | 1 s |

The last two are the worst kinds of move. Boxes don't help with them, so their time grows with the
product of the two outlines' sizes.

Writing a time out takes about a microsecond, and up to 10 ms if it has a huge factor to cancel.
Comparing times never needs that.

An outline takes 152 bytes. One with more than four corners also allocates about 25 bytes a corner,
and at least 400. A query allocates less than 64 KB, however many edges meet at once, though
`first_touches` also needs room in proportion to the list that it returns.
