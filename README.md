# contact
A Stet package that decides exactly when moving points, edges and outlines first touch, or first
come within a gap, and says where to stop, in whole positions or on a grid of sockets.

A move runs from time 0 to time 1. Each corner goes in a straight line, at a steady speed, from one
whole position to another, so an outline may slide, turn or change shape. A point then meets an edge
at the root of a quadratic. The package keeps that root as it is, and compares roots with integers of
up to 256 bits. So a graze counts, a miss by the smallest amount doesn't, and ties are exact.

## Using it
Add it to your project with `stet add DIR cargo/contact`, where DIR is this folder. An importer's
first build takes about a minute, since the package's proofs are checked then. That wait may come in
`stet add`, and later builds don't repeat it.

```stet
import cargo/contact { Outline, Point }

fn square(x: Int, y: Int) -> List<Point> {
  [Point { x, y }, Point { x: x + 4, y }, Point { x: x + 4, y: y + 4 }, Point { x, y: y + 4 }]
}

fn main() {
  crate = Outline(square(0, 0), square(30, 0))
  pillar = Outline.still(square(14, 4))

  if contact.first_contact(crate, pillar) is some(found) {
    Console.print("{found.touch.first} meets {found.touch.second} at {found.time}")
    Console.print("stop at {found.safe_time}")
  }
}
```
```text
corner(2) meets corner(0) at 1/3
stop at 357913941/1073741824
```

demo/main.stet plans a crate's moves in a hold. Build it with `stet build demo/main.stet -o tmp/demo`.

| Call | What it gives |
|-|-|
| `Outline(from, to, form)` | An outline whose corner i goes from `from[i]` to `to[i]`. The form is `:solid` (the default), `:hollow` (just the edges) or `:path` (no closing edge). One corner makes a point. |
| `Outline.still(corners, form)` | One that doesn't move |
| `first_contact(a, b)` | The `time`, the `safe_time` and one `touch`, or none if they stay apart |
| `first_touches(a, b)` | Every pair of features that touch at that time |
| `first_obstacle(mover, obstacles)` | Which obstacle is met first, and that contact |
| `first_approach(mover, obstacles, gap)` | Which obstacle is first within the gap, and that approach: its `time`, `safe_time` and one `touch` |
| `find_stop(mover, obstacles, gap)` | The `corners` at which to stop, and the first `approach`, if any |
| `find_socket_stop(mover, obstacles, gap, pitch)` | The same, slid onto a socket if it can be, and whether corner 0 `is_on_socket` |
| `stop.is_reshaped(mover)` | Whether either kind of stop has lost the cargo's shape, as one that's part of the way through a turn does |
| `point_meets_edge(point, start, end)` | The first time for one point and one edge, each a `Motion(from, to)` |
| `t == u`, `t.compare(u)`, `t.is_zero()` | Exact comparisons of times. `Time.of(n, d)` makes one from a fraction. |
| `t.exact()`, `"{t}"`, `t.to_float()` | A time in lowest terms, such as `1/3` or `(-1 + √5)/2`, or as a close float |

- **Refusals.** Making an outline or a motion fails with a `Refusal` if a coordinate is beyond
  ±500,000,000, or if the lists of corners are empty or differ in size. The queries that take no
  gap can't fail.
- **Features.** A feature is `:corner(i)`, `:edge(i)`, which runs from corner i to the next, or a
  solid outline's `:interior`. Outlines may be concave, and may cross themselves.
- **The safe time** is the last multiple of 1/2^30 that's strictly before the contact. The shapes are
  apart at their exact positions then, but rounding those often leaves them touching. Use
  `find_stop` for whole positions. Shapes that start out touching, crossing or nested have a time
  and a safe time of 0.
- **A turn isn't an arc,** so real cargo may hit something in a turn that's called clear. "Cargo
  that turns", below, says what's safe.

## Keeping a gap, and where to stop
Two outlines are *within the gap* when some point of one is no further than the gap from some point
of the other, along both x and y. So the margin is square, and includes its border. A solid
outline's interior counts.

This pushes a crate toward the pillar above, and then makes a second move from its stop:

```stet
fn main() {
  obstacles = [Outline.still(square(14, 4))]

  push = contact.find_stop(Outline(square(0, 0), square(30, 0)), obstacles, 2)
  if push.approach is some((index, found)) {
    Console.print("within 2 of obstacle {index} at {found.time}")
  }

  Console.print("stop at ({push.corners[0].x}, {push.corners[0].y})")

  aside = contact.find_stop(Outline(push.corners, square(7, 20)), obstacles, 2)
  Console.print("then on to ({aside.corners[0].x}, {aside.corners[0].y})")
}
```
```text
within 2 of obstacle 0 at 4/15
stop at (7, 0)
then on to (7, 20)
```

- **The first approach** is a `Contact`, whose features are within the gap at its time. Obstacles
  may move. Starting within the gap gives time 0, and a gap of 0 gives the first contact.
- **The stop** is the move's end if there's no approach, and its start if there's one at time 0.
  Otherwise the move is cut into N equal steps, where N is the furthest that any corner goes along x
  or y. Each step offers up to four *placings*: the corners' positions then, with every x rounded
  down or every x up, and likewise every y. A placing is *clear* if the straight move to it from the
  start is never within the gap of anything. Of the last 1,000 steps that are strictly before the
  approach, the stop is at the latest with a clear placing, preferring x rounded down and then y. If
  none has one, it's the start.
- **A turning outline's stop may be shrunken.** See "Cargo that turns", below.
- **Refusals.** Both fail with a `GapRefusal` if the gap is negative, or if adding it to or taking
  it from any of the mover's coordinates goes beyond ±500,000,000. `find_stop` also refuses a list
  that has a moving obstacle anywhere in it.

## Stopping on a socket
A *socket* is a point whose x and y are both multiples of a *pitch*. `find_socket_stop` takes the
stop above, and slides the whole outline so that its corner 0 is on one. Here's the same push, with
a gap of 2 and a pitch of 4:

```stet
fn main() {
  obstacles = [Outline.still(square(14, 4))]

  push = contact.find_socket_stop(Outline(square(0, 0), square(30, 0)), obstacles, 2, 4)
  place = if push.is_on_socket { "on a socket" } else { "between sockets" }
  Console.print("stop at ({push.corners[0].x}, {push.corners[0].y}), {place}")
}
```
```text
stop at (4, 0), on a socket
```

With no pitch it stops at (7, 0). The socket at (8, 0) is nearer to that, but is within the gap of
the pillar.

- **The choice** is among up to four sockets: corner 0's x rounded down or up to a multiple of the
  pitch, and likewise its y. The nearest in a straight line is preferred, then the lower x, and then
  the lower y. That holds whether or not there's an approach.
- **A socket is passed over** if the straight move to it from the start ever comes within the gap of
  an obstacle, or if the gap around the outline there would go beyond ±500,000,000.
- **The mover stays at the stop with no pitch** if all are passed over, or if it starts within the
  gap. So look at `is_on_socket`, which says whether corner 0 is on one, however it got there.
- **The approach** is still that of the move that you asked for.
- **Refusals.** It fails with a `GapRefusal` as `find_stop` does, and otherwise with a
  `PitchRefusal` unless the pitch is from 1 to 1,000,000.

### If it's left off its socket
That can happen on open floor, since the straight move to a socket may come too near something that
the mover passed long before, such as a narrow doorway. Then make a second move: ask again, with the
cargo still at its stop.

```stet
fn main() {
  doorway = [Outline.still(square(14, -5)), Outline.still(square(14, 9))]

  push = contact.find_socket_stop(Outline(square(0, 2), square(24, 2)), doorway, 2, 4)
  again = contact.find_socket_stop(Outline.still(push.corners), doorway, 2, 4)
  for stop in [push, again] {
    place = if stop.is_on_socket { "on a socket" } else { "between sockets" }
    Console.print("stop at ({stop.corners[0].x}, {stop.corners[0].y}), {place}")
  }
}
```
```text
stop at (24, 2), between sockets
stop at (24, 0), on a socket
```

- **Make both moves,** to the first stop and then to the second. The straight move from the start to
  the second stop isn't clear.
- **This too may find no socket,** as it would if the cargo had stopped in the doorway. So look at
  `is_on_socket` again.
- **Ask whether the first stop is reshaped,** if the cargo turned. The second only keeps its shape.

## Cargo that turns
Corners go in straight lines, so a turning outline shrinks on the way, and real cargo doesn't.

### Reshaped stops
**Don't lash rigid cargo at a reshaped stop,** even if it's on a socket. The real cargo may be
larger than those corners, and overlap an obstacle there. Here the crate makes a quarter turn on its
way to the pillar:

```stet
fn main() {
  obstacles = [Outline.still(square(14, 4))]
  [a, b, c, d] = square(30, 0) else return
  turn = Outline(square(0, 0), [b, c, d, a])

  stop = contact.find_socket_stop(turn, obstacles, 2, 4)
  Console.print(stop.corners.map(p => "({p.x}, {p.y})").join(", "))
  if stop.is_reshaped(turn) { Console.print("reshaped, so don't lash it there") }
}
```
```text
(8, 0), (10, 1), (9, 4), (6, 2)
reshaped, so don't lash it there
```

A stop is *reshaped* unless its corners are those of the move's start, all slid alike, or those of
the move's end, all slid alike. A slide by nothing counts. So a mover that only slides never has a
reshaped stop. You can ask with or without a pitch. Pass the mover that the stop was found for.

### A gap that allows for a turn
Say that rigid cargo turns steadily by θ radians about a pivot that's still or slides steadily, and
that its furthest corner is R from the pivot. Round its corners at the start and at the end to the
nearest whole positions. Then **add Rθ²/8 + 2, rounded up, to the gap.** If that move has no
approach, the real cargo stays outside the gap that you wanted throughout.

Here a beam of 1000 makes a quarter turn about one end, and really swings through a post. R is 1000
and θ is π/2, so the rule adds 311 to a gap of 50:

```stet
fn main() {
  pivot = Point { x: 0, y: 0 }
  beam = Outline([pivot, Point { x: 1000, y: 0 }], [pivot, Point { x: 0, y: 1000 }], :path)
  post = Outline.still([
    Point { x: 600, y: 600 },
    Point { x: 650, y: 600 },
    Point { x: 650, y: 650 },
    Point { x: 600, y: 650 },
  ])

  (radius, angle) = (1000.0, 90.0.to_radians())
  allowance = Int((radius * angle * angle / 8.0 + 2.0).ceil())
  for gap in [50, 50 + allowance] {
    if contact.first_approach(beam, [post], gap) is some((_, found)) {
      Console.print("with a gap of {gap}, an approach at {found.time}")
    } else {
      Console.print("with a gap of {gap}, no approach")
    }
  }
}
```
```text
with a gap of 50, no approach
with a gap of 361, an approach at 239/1000
```

The rule is only for the move that you asked about, and not for one to a stop that cuts it short or
slides it to a socket. If it adds more than you have room for, split the turn into several moves.
Half the angle needs about a quarter as much.

## What's proved
Here two outlines *touch* when a corner of one is on a corner or an edge of the other. At time 0,
they also touch if two of their edges cross, or if a corner of one is inside the other and that one
is solid. They're *within the gap* when they touch, or when the square margin around a corner of one
reaches a corner or an edge of the other.

- **No touch is missed.** If `first_contact` gives none, the outlines never touch. That covers every
  shortcut: the boxes, the trees, and the floats with their rounding.
- **A contact is real, and is the first.** The features that it names touch at its time, and nothing
  touches sooner. Outlines that touch at the start get time 0. An interior is only named if no edges
  touch.
- **The safe time** is strictly before every touch, unless the contact is at time 0, and then it's
  0. It's within 1/2^30 of the contact.
- **`first_touches`** lists all the pairs of corners and edges that touch at the first contact, and
  no others. If one outline starts inside the other and no edges touch, it lists one touch, which
  names the interior. It's empty only if the outlines never touch.
- **`first_obstacle`** gives a real contact with the obstacle that it names, or none if the mover
  touches none. No obstacle is touched sooner, and none that's earlier in the list is touched as
  soon.
- **`first_approach`** gives features that are within the gap at its time, or none if the mover is
  never within the gap of any obstacle. No obstacle is within it sooner, and none that's earlier in
  the list is as soon. Its safe time follows the same rule as a contact's.
- **`find_stop`** gives that first approach too. Unless it's at time 0, the straight move to the
  stop is never within the gap of any obstacle. The stop is the one that the rule above chooses.
- **`find_socket_stop`** only slides that stop, by less than one pitch along x and along y, so a
  pitch of 1 leaves it where it is. The shape and the approach don't change. Unless the mover starts
  within the gap, the straight move to the new stop is never within the gap of any obstacle. The gap
  around it stays within ±500,000,000. The socket is the one that the rule above chooses, and
  `is_on_socket` is right.
- **`is_reshaped`** says no just when the stop has exactly the shape of the move's start or end. It
  always says no for the stop of a mover that only slides, with or without a pitch.
- **`point_meets_edge`** gives the first time that the point is on the edge, or none if it never is.
- **Times** are equal just when they're the same number, and otherwise compare in their true order.
  `Time.of(n, d)` is n/d, and `t.exact()` is the same number as t.
- **Refusals.** A motion or an outline is refused exactly in the cases above, and otherwise keeps
  the corners that it was given. A gap, a pitch or a list of obstacles is refused exactly in the
  cases above.
- **Every query ends, and nothing panics.** No arithmetic overflows, and no index is out of range.
  None of this rests on a check at run time.

The claims on the queries are in contact.stet. What they mean by a time and by a touch is defined in
exact/instants.stet, geometry/touching.stet and geometry/hits.stet, in unbounded integers, and what
they mean by a stop is in geometry/stops.stet, geometry/sockets.stet and geometry/shapes.stet. The
steps of the proofs are in exact/proofs/ and geometry/proofs/.

### Where the proofs stop
- They're about corners that go in straight lines, and real cargo turns in arcs. So a turn that's
  proved clear may still hit something, unless the gap allows for it, and real cargo may not fit at
  a reshaped stop, even on a socket. An outline that only slides has neither problem.
- They take it as given that outlines which start apart can't come to cross, or to lie one inside
  the other, before a corner meets an edge. That's a fact of geometry, which no change to the code
  can break. The tests look at snapshots of each move, which don't rely on it.
  That a move from a stop isn't stuck at time 0 rests on the same fact, so it's only tested.
- "Never" and "sooner" range over every fraction and every root of a quadratic, and not over all
  real numbers. A point can only come to meet an edge at such a time.
- "Inside" means that the edges' winding number, counted along a ray, isn't zero.
- The caller has to leave enough memory, and enough stack for a search, whose depth is bounded.
- They say that a query ends, and not how soon. The worst moves are under Speed, below.

## What's only tested
- That `t.exact()` is in lowest terms, how a time prints, and how close `t.to_float()` is.
- That `first_touches` is in order, and has no touch twice.
- Which of several tied touches is named, and that an interior is named with corner 0.
- Which reason, and which point, gap, pitch or obstacle, a refusal names.
- How much memory a query takes.
- That a squeezed stop is quick, and that skimming a gap's margin takes less than ten times as long
  as a skim with no gap. test/speed.sh times both.
- That adding Rθ²/8 + 2 to the gap allows for a real turn. tests/turns.tests puts obstacles just
  within the gap of cargo that goes in arcs, and expects an approach.

The tests also check what's proved, in case a definition is wrong. They compare the package with a
slow model in big integers (tests/), on tiny grids where grazes and ties are common, on those grids
stretched to the limits and nudged by one unit, and across the whole range. tests/plain.tests keeps
a plain search that does without floats, and every answer is compared with its answer, down to which
touch is named. Approaches are compared with the first contacts of shapes that make up the margin,
and stops, with and without a pitch, with a plain reading of the rules. test/largest.stet runs a
million corners.

## Speed
`first_obstacle` passes over the obstacles' boxes in vectors, and searches the few that are in the
way, nearest first. So give it the whole list, and don't call `first_contact` on each. Within a
search, moving boxes rule out most edges, and floats rule out most of the rest, 32 tests at a time.
Integers decide what's left. Each time lies between two known multiples of 1/2^30, so wide products
are only needed for ties and near ties.

With a gap, the mover's boxes are widened. Integers then rule out the edges that stay to one side of
each other, as they do in a skim, and try the rest. `find_stop` searches the move to each placing in
turn, and seldom needs more than a few. A pitch adds up to four more, one for each socket that it
tries. Before each search, it tries just the edges and obstacles that blocked the last few.

These are from bench/stowage.stet, bench/lashings.stet, bench/main.stet and tests/speed.stet, on
one core:

| Job | Time |
|-|-|
| A planner's trial move: making an outline, and finding the first of 401 obstacles | 0.7 µs |
| The same with `first_approach`, and a gap of 50 | 3 µs |
| The same with `find_stop` | 5 µs |
| The same with `find_socket_stop`, and a pitch of 100 | 7 µs |
| A stop that passes over all 4000 placings, of 4 or 10,000 corners, between two walls | 3 ms or 0.3 s |
| The stop of a rail of 500 corners that skims one of 1,000 into a tight slot, with a gap of 50 and the four obstacles in any order | 30 ms |
| A point and an edge | 60 ns |
| Making an outline | 2 to 3 ns a corner |
| Two outlines of 4, 32, 1000 or 100,000 corners | 0.15 µs, 0.6 µs, 2 µs or 60 µs |
| Two outlines of 4 or 100,000 corners that cross at the start | 0.2 µs or 3 µs |
| Listing 200,000 touches that happen at once | 25 ms |
| 2000 edges that skim along 2000 others, on a slope | 70 ms |
| The stop of a rail of 6,000 corners that skims one of 12,000 on a slope, with a gap of 0, 50 or 99 | 0.11 s for each |
| 2000 corners that meet 2000 others at one point, as in a half turn of a drum and its load | 1 s |

The last three are the worst kinds of move. Boxes don't help with them, so their time grows with the
product of the two outlines' sizes. It's the margin that skims, so a wide gap can make a skim of a
move that keeps well away from a slope. A stop may try 4000 placings, if the mover is squeezed so
tightly that any rounding brings it within the gap. Each only takes a whole search if something new
blocks it.

Writing a time out takes about a microsecond, and up to 10 ms if it has a huge factor to cancel.
Comparing times never needs that.

An outline takes 152 bytes. One with more than four corners also allocates about 25 bytes a corner,
and at least 400. A query allocates less than 64 KB, however many edges meet at once, though
`first_touches` also needs room in proportion to the list that it returns, and a stop up to 64
bytes for each corner that it returns, with or without a pitch.
