# contact
This Stet package is for programs that plan how to move cargo among obstacles. It decides exactly
when a moving outline first touches something, or first comes within a gap of it. It then says where
to stop, in whole positions or on a grid of sockets. A graze counts, a miss by the smallest amount
doesn't, and contacts at the same moment compare equal.

## Finding a stop
Add the package to your project with `stet add DIR cargo/contact`, where DIR is this folder. Adding,
checking and building take from two and a half to four and a half minutes the first time, since the
package's proofs are checked then. Later builds don't repeat that.

This program pushes a crate toward a pillar, keeps a gap of 2, and then makes a second move from the
stop. Save it as src/main.stet, and run it with `stet run src/main.stet`.

```stet
import cargo/contact { Outline, Point }

fn square(x: Int, y: Int) -> List<Point> {
  [Point { x, y }, Point { x: x + 4, y }, Point { x: x + 4, y: y + 4 }, Point { x, y: y + 4 }]
}

fn main() {
  obstacles = [Outline.still(square(14, 4))]

  push = contact.find_stop(Outline(square(0, 0), square(30, 0)), obstacles, 2)
  if push.approach is some((index, found)) {
    Console.print("within 2 of obstacle {index} at {found.time}")
  }

  Console.print("stop at ({push.corners[0].x}, {push.corners[0].y})")

  aside = contact.find_stop(Outline(push.corners, square(7, 20)), obstacles, 2)
  Console.print("then on to ({aside.corners[0].x}, {aside.corners[0].y})")
}
```
```text
within 2 of obstacle 0 at 4/15
stop at (7, 0)
then on to (7, 20)
```

Each later example replaces that `main`, and keeps the import and `square`. A longer one is
demo/main.stet, which you can run from this folder with `stet run demo/main.stet`.

Two things may surprise you:
- **A mover that starts within the gap stays where it is,** even if it's sent straight away from the
  obstacle. To back it out, ask again with a smaller gap.
- **A turn isn't an arc.** Real cargo may hit something in a turn that's called clear, and may not
  fit at a stop that's part of the way through one. Read "Cargo that turns" before you turn any.

## The calls
A move runs from time 0 to time 1. Each corner goes in a straight line, at a steady speed, from one
whole position to another, so an outline may slide, turn or change shape.

| Call | What it gives |
|-|-|
| `Outline(from, to, form)` | An outline whose corner i goes from `from[i]` to `to[i]` |
| `Outline.still(corners, form)` | One that doesn't move |
| `find_stop(mover, obstacles, gap)` | The `corners` at which to stop, and the first `approach`, if any |
| `find_socket_stop(mover, obstacles, gap, pitch)` | The same, slid onto a socket if it can be, and whether corner 0 `is_on_socket` |
| `stop.is_reshaped(mover)` | Whether either kind of stop has lost the cargo's shape |
| `first_approach(mover, obstacles, gap)` | Which obstacle is first within the gap, and that approach, if any |
| `first_obstacle(mover, obstacles)` | Which obstacle is touched first, and that contact, if any |
| `first_contact(a, b)` | The first contact between two outlines, if any |
| `first_touches(a, b)` | Every pair of features that touch at that time |
| `point_meets_edge(point, start, end)` | The first time for one point and one edge, each a `Motion(from, to)` |
| `t == u`, `t.compare(u)`, `t.is_zero()` | Exact comparisons of times. `Time.of(n, d)` makes one from a fraction. |
| `t.exact()`, `"{t}"`, `t.to_float()` | A time in lowest terms, such as `1/3` or `(-1 + √5)/2`, or as a close float |

### Outlines
An outline's form is `:solid` (the default), `:hollow` (just the edges) or `:path` (no closing
edge). One corner makes a point. An outline may be concave, and may cross itself. A solid one
includes every area that it winds around, even twice.

Its *features* are each `:corner(i)`, each `:edge(i)`, which runs from corner i to the next, and a
solid outline's `:interior`.

### Contacts and approaches
Two outlines are *within the gap* when some point of one is no further than the gap from some point
of the other, along both x and y. So the *margin* around a mover is square, and includes its border.
An *approach* is the first moment that they're within the gap, and with a gap of 0 it's their first
contact. Both are given as a `Contact`, which has three fields:

- **`time`** is exact, and may have a square root in it. It's 0 if the outlines start out touching,
  crossing, nested or within the gap.
- **`touch`** names a feature of each outline. They touch at that time, or are within the gap. An
  interior is only named if no edges touch.
- **`safe_time`** is the last multiple of 1/2^30 that's strictly before the time, or 0 if the time
  is 0. The outlines are apart at their exact positions then, but rounding those often leaves them
  touching, so use `find_stop` for whole positions.

Obstacles may move, except when you ask for a stop. If several are met at once, the earliest in the
list is named.

### Where a stop is
The stop is the move's end if there's no approach, and its start if there's one at time 0. Otherwise
the move is cut into N equal steps, where N is the furthest that any corner goes along x or y.

Each step offers up to four *placings*, which are the corners' positions then, with every x rounded
down or every x up, and likewise every y. A placing is *clear* if the straight move to it from the
start is never within the gap of anything. Of the last 1,000 steps that are strictly before the
approach, the stop is at the latest with a clear placing, preferring x rounded down and then y. If
none has one, it's the start.

### Refusals
- Making an outline or a motion fails with a `Refusal` if a coordinate is beyond ±500,000,000, or if
  the lists of corners are empty or differ in size.
- A query that takes a gap fails with a `GapRefusal` if the gap is negative, or if the mover's
  margin goes beyond ±500,000,000. A stop also refuses a list that has a moving obstacle anywhere in
  it. The queries that take no gap can't fail.
- If none of that applies, `find_socket_stop` fails with a `PitchRefusal` unless the pitch is from 1
  to 1,000,000.

## Stopping on a socket
A *socket* is a point whose x and y are both multiples of a *pitch*. `find_socket_stop` takes the
stop of `find_stop`, and slides the whole outline so that its corner 0 is on one. With a pitch of 4,
the push above stops at (4, 0), since the nearer socket at (8, 0) is within the gap of the pillar.

- **It chooses among up to four sockets,** which are corner 0's x rounded down or up to a multiple
  of the pitch, and likewise its y. It prefers the nearest in a straight line, then the lower x, and
  then the lower y. That holds whether or not there's an approach.
- **A socket is passed over** if the straight move to it from the start isn't clear, or if the
  margin there would go beyond ±500,000,000.
- **The mover stays at the stop with no pitch** if all are passed over, or if it starts within the
  gap. So look at `is_on_socket`, which says whether corner 0 is on one, however it got there.
- **The approach** is still that of the move that you asked for.

A mover can be left off its socket on open floor, since the straight move to a socket may come too
near something that it passed long before, such as a narrow doorway. Then ask again, with the cargo
still at its stop:

```stet
fn main() {
  doorway = [Outline.still(square(14, -5)), Outline.still(square(14, 9))]

  push = contact.find_socket_stop(Outline(square(0, 2), square(24, 2)), doorway, 2, 4)
  again = contact.find_socket_stop(Outline.still(push.corners), doorway, 2, 4)
  for stop in [push, again] {
    place = if stop.is_on_socket { "on a socket" } else { "between sockets" }
    Console.print("stop at ({stop.corners[0].x}, {stop.corners[0].y}), {place}")
  }
}
```
```text
stop at (24, 2), between sockets
stop at (24, 0), on a socket
```

- **Make both moves,** since the straight move from the start to the second stop isn't clear.
- **Look at `is_on_socket` again.** The second move may find no socket either, as it wouldn't if the
  cargo had stopped in the doorway.
- **Ask whether the first stop is reshaped,** if the cargo turned. The second only keeps its shape.

## Cargo that turns
Corners go in straight lines, so a turning outline shrinks on the way, and real cargo doesn't. An
outline that only slides has neither of the problems below.

### Reshaped stops
**Don't lash rigid cargo at a reshaped stop,** even if it's on a socket. The real cargo may be
larger than those corners, and overlap an obstacle there. A stop is *reshaped* unless its corners
are those of the move's start, all slid alike, or those of its end, all slid alike. A slide by
nothing counts. Pass `is_reshaped` the mover that the stop was found for, as this does for a crate
that makes a quarter turn on its way to the pillar:

```stet
fn main() {
  obstacles = [Outline.still(square(14, 4))]
  [a, b, c, d] = square(30, 0) else return
  turn = Outline(square(0, 0), [b, c, d, a])

  stop = contact.find_socket_stop(turn, obstacles, 2, 4)
  Console.print(stop.corners.map(p => "({p.x}, {p.y})").join(", "))
  if stop.is_reshaped(turn) { Console.print("reshaped, so don't lash it there") }
}
```
```text
(8, 0), (10, 1), (9, 4), (6, 2)
reshaped, so don't lash it there
```

### A gap that allows for a turn
Say that rigid cargo turns steadily by θ radians about a pivot that's still or slides steadily, and
that its furthest corner is R from the pivot. Round its corners at the start and at the end to the
nearest whole positions. Then **add Rθ²/8 + 2, rounded up, to the gap.** If that move has no
approach, the real cargo stays outside the gap that you wanted throughout.

Here a beam of 1000 makes a quarter turn about one end, and really swings through a post. R is 1000
and θ is π/2, so the rule adds 311 to a gap of 50:

```stet
fn main() {
  pivot = Point { x: 0, y: 0 }
  beam = Outline([pivot, Point { x: 1000, y: 0 }], [pivot, Point { x: 0, y: 1000 }], :path)
  obstacles = [Outline.still(square(600, 600))]

  (radius, angle) = (1000.0, 90.0.to_radians())
  allowance = Int((radius * angle * angle / 8.0 + 2.0).ceil())
  for gap in [50, 50 + allowance] {
    if contact.first_approach(beam, obstacles, gap) is some((_, found)) {
      Console.print("with a gap of {gap}, an approach at {found.time}")
    } else {
      Console.print("with a gap of {gap}, no approach")
    }
  }
}
```
```text
with a gap of 50, no approach
with a gap of 361, an approach at 239/1000
```

The rule is only for the move that you asked about, and not for one to a stop that cuts it short or
slides it to a socket. If it adds more than you have room for, split the turn into several moves.
Half the angle needs about a quarter as much.

## What's proved
`stet prove` shows that these hold for every input. The claims on the queries are in contact.stet,
and the steps of the proofs are in exact/proofs/ and geometry/proofs/.

- **No contact or approach is missed,** whatever shortcuts the search takes with boxes and floats.
- **The one that's given is real, and is the first.** Its features, its safe time and the obstacle
  that it names are as described above. That holds for a stop's approach too, and `point_meets_edge`
  gives the first time that the point is on the edge, or none if it never is.
- **`first_touches`** lists all the pairs of corners and edges that touch at the first contact, and
  no others. If one outline starts inside the other and no edges touch, it lists one touch, which
  names the interior. It's empty only if the outlines never touch.
- **A stop keeps the gap.** Unless the mover starts within the gap, the straight move to its stop is
  clear, with or without a pitch.
- **The stop and the socket are those that the rules above choose,** and `is_on_socket` is right. A
  pitch only slides the stop, by less than one pitch along x and along y, so a pitch of 1 leaves it
  where it is. The margin there stays in range.
- **`is_reshaped`** says no just when the stop has exactly the shape of the move's start or end. It
  always says no for the stop of a mover that only slides.
- **Times** are equal just when they're the same number, and otherwise compare in their true order.
  `Time.of(n, d)` is n/d, and `t.exact()` is the same number as t.
- **Input is refused in just the cases above,** and an outline or a motion keeps the corners that it
  was given.
- **Every query ends, and nothing panics.** No arithmetic overflows, and no index is out of range.
  None of this rests on a check at run time.

### Where the proofs stop
- They're about corners that go in straight lines, and not about real cargo that turns in arcs.
- In the proofs, two outlines *touch* when a corner of one is on a corner or an edge of the other.
  At time 0, they also touch if two of their edges cross, or if a corner of one is inside the other
  and that one is solid. "Inside" means that the edges' winding number isn't zero. They're *within
  the gap* when they touch, or when the margin around a corner of one reaches a corner or an edge of
  the other. geometry/touching.stet and geometry/hits.stet define this.
- So the proofs take it as given that outlines which start apart can't come to cross, or to lie one
  inside the other, before a corner meets an edge. That's a fact of geometry, which no change to the
  code can break.
- "Never" and "first" range over every fraction and every root of a quadratic, and not over all
  real numbers. A point can only come to meet an edge at such a time.
- The caller has to leave enough memory, and enough stack for a search, whose depth is bounded.

## What's only tested
`stet test --scripts` checks these, which aren't proved:

- A move from a stop isn't stuck at time 0, unless the move before it was.
- Adding Rθ²/8 + 2 to the gap allows for a real turn.
- `t.exact()` is in lowest terms, a time prints as shown, and `t.to_float()` is close.
- `first_touches` is in order, and has no touch twice.
- Of several tied touches, the same one is always named, and an interior is named with corner 0.
- A refusal names the right reason, and the right point, gap, pitch or obstacle.
- A query keeps to the memory that's given below.
- A squeezed stop is quick, and a move that skims with or without a gap takes no more than ten times
  as long with it.

The tests also check what's proved, in case a definition is wrong. They compare the package with a
slow model in big integers, with snapshots of each move, with a plain search that uses no floats,
and with a plain reading of the rules for stops. They use tiny grids where grazes and ties are
common, the whole range, and outlines of a million corners.

## Speed and memory
Give a query the whole list of obstacles, and don't call `first_contact` on each, since it only
searches the few that are in the way. These times are for one core, and for a program that
`stet build` made. Most come from the programs in bench/, and from tests/speed.stet.

| Job | Time |
|-|-|
| A planner's trial move: making an outline, and finding the first of 401 obstacles | 0.7 µs |
| The same with `first_approach`, and a gap of 50 | 3 µs |
| The same with `find_stop` | 5 µs |
| The same with `find_socket_stop`, and a pitch of 100 | 7 µs |
| A point and an edge | 60 ns |
| Making an outline | 2 to 3 ns a corner |
| Two outlines of 4, 32, 1000 or 100,000 corners | 0.15 µs, 0.6 µs, 2 µs or 60 µs |
| Two outlines of 4 or 100,000 corners that cross at the start | 0.2 µs or 3 µs |
| Listing 200,000 touches that happen at once | 25 ms |
| Writing a time out, which comparing times never needs | 1 µs, or up to 10 ms with a huge factor to cancel |

### Slow cases
The proofs say that a query ends, and not how soon. Boxes don't help with the first four of these
moves, so their time grows with the product of the two sizes.

| Move | Time |
|-|-|
| 2000 edges that skim along 2000 others, on a slope | 70 ms |
| The stop of a rail of 6,000 corners that skims one of 12,000 on a slope, with a gap of 0, 50 or 99 | 0.11 s for each |
| 2000 corners that meet 2000 others at one point, as in a half turn of a drum and its load | 1 s |
| A solid comb of 25,000 teeth that slides among as many posts (a hollow one is quick) | 3 s |
| A stop that passes over all 4000 placings, of 4 or 10,000 corners, between two walls | 3 ms or 0.3 s |
| The stop of a rail of 500 corners that skims one of 1,000 into a tight slot, with a gap of 50 and the four obstacles in any order | 30 ms |

It's the margin that skims, so a wide gap can make a skim of a move that keeps well away from a
slope. A stop seldom tries more than a few placings, but may try 4000 if the mover is squeezed so
tightly that any rounding brings it within the gap. Each only takes a whole search if something new
blocks it.

### Memory
An outline takes 152 bytes. One with more than four corners also allocates about 25 bytes a corner,
and at least 400. A query allocates less than 64 KB, however many edges meet at once. Beyond that,
`first_touches` needs memory in proportion to the list that it returns, and a stop needs up to 64
bytes for each corner that it returns.
