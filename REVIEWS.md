# Reviews

## 2027-01-09, after "Put the stop on a deck socket"
**No bug found.** I tried these from a separate project that imports the package:

- 37,000 random scenes against a new exact model in Python, for all six queries on outlines. They
  had all three forms, turns, repeated obstacles, tiny grids, and grids stretched to the limits and
  nudged. Times, lowest terms, floats, safe times, features, the order of touches, stops and sockets
  all agreed, and no stop left the next move stuck.
- 1,500 pairs of outlines of up to 2,049 corners. Each gave the same times when swapped, rotated,
  and with the obstacle split into a list of its edges.
- The largest and smallest Ints as coordinates, gaps, pitches and fractions, the memory of a stop on
  a socket with 1 to 1,048,577 corners, 300,000 obstacles, and README.md's three programs.
- The speed of rings, turns, landings and skims of 2,000 and 20,000 corners.

### For the owner to decide
README.md names each of these gaps, but they could hurt a user. "The crate" is 1200 by 800, and a
rectangle's corners go counterclockwise from its bottom left.

1. **A turning crate's stop is too small for the crate, even on a socket.** Move the crate from
   (1000, 1000) to the corners (5000, 1000), (5000, 2200), (4200, 2200), (4200, 1000), with a gap of
   50 and a pitch of 100, toward a solid wall from (3800, 0) to (4300, 6000). It stops on a socket
   at (3200, 1000), (3735, 1664), (3293, 2021), (2757, 1357), which is 853 by 568. The real crate,
   lashed there at that angle, reaches about 150 into the wall. A half turn can shrink it to 15
   by 9. Nothing in the answer says that the shape has changed. Should it?
2. **A turn that's called clear may hit something.** A beam from (0, 0) to (1000, 0) turns to end at
   (0, 1000). There's no contact with a post from (600, 600) to (650, 650), and no approach with a
   gap of 50. The real beam swings through the post.
3. **The slow cases multiply, and a gap makes a skim about 60 times slower.** README.md's table
   shows neither. A *rail* here is a path with a corner every (1000, 1000), and the gap is 50.
   - A rail of n corners from (0, 200) slides by (1000n, 1000n), along a still rail of 2n corners
     from (0, 0). With n = 2,000, `first_obstacle` takes 13 ms and `first_approach` 0.9 s. With
     n = 20,000, they take 1.7 s and 104 s.
   - A rail of 500 corners from (0, 0) slides by (500001, 500000), along a still rail of 1,000 from
     (200, 0). It ends in a slot of three paths: (994000, 994100) to (997000, 997100),
     (994101, 994000) to (997101, 997000), and (996800, 997200) to (997200, 996800).
     `first_approach` takes 63 ms, and `find_stop` takes 218 s to give the start. The table has
     0.3 s for a squeezed stop of 10,000 corners. The slot leaves less than one unit to spare, so I
     haven't counted this as a real user's input.
4. **A mover that starts within the gap can't be backed out.** With a gap of 50, the crate at
   (3750, 1800) is sent 2000 to the left, straight away from a pillar from (5000, 2000) to
   (5500, 2500). It stays where it is, so the caller has to try again with a smaller gap.

README.md also says that an importer first waits about a minute. `stet add` took two and a half
minutes here, on four cores.

## 2027-01-09, a second review of the same code
**No bug found.** I looked where the review above didn't, again from a project that imports the
package:

- 120,000 pairs of times from `point_meets_edge` and `Time.of`, against a 250-digit model. They had
  the same root from different quadratics, fractions as close to a root as a denominator of
  8 × 10^18 allows, points that slide along an edge, and large square factors. Order, equality,
  lowest terms and safe times all agreed, and no float was off by more than 4 parts in 10^16.
- 18,000 slides by a planner that starts each from its last stop, with and without a socket, some at
  the limits of the range. The model sweeps whole edges, so it doesn't assume that a corner meets an
  edge first, as the proofs do. Every approach, stop and socket agreed, and no move was stuck.
- 800 lists of 63 to 1,600 obstacles, still or moving, with many ties and many walls around the
  mover. The right obstacle and time were named in each.
- The commits from before the gap and before the pitch. On the benchmarks' millions of trial moves,
  they give the same digests as today's code, at about the same speed.
- A development build, a plain build and an importer's release, which gave the same answers. So did
  20,000 stops run in parallel on one list. The package's own `stet release` passes.
- Misuse of times. Sorting them, comparing them by `<` or keeping them in a Set doesn't compile, so
  none of those gives a wrong answer.
- The speed of 22 kinds of scene with 20,000 and 300,000 corners, such as noisy scans, tilted faces
  and drums that turn or swell, with gaps of up to a drum's radius. No query took much over a
  second, except in item 2 below.

I didn't try a build for JavaScript, Wasm or another processor.

### For the owner to decide
The four gaps above are still open. Here are two more.

1. **A crate can be left off its socket on open floor, for something that it passed long before.**
   The crate goes from (1000, 1050) to (8000, 1050), with a gap of 50 and a pitch of 100. It goes
   through a doorway between solid posts from (5000, 0) to (5100, 990) and from (5000, 1910) to
   (5100, 3000). There's no approach, and it stays at (8000, 1050), not on a socket, though it's
   2900 past the posts. The straight move to either socket would come within the gap in the doorway.
   That follows README.md and rule 9, but the ticket's list alone gives (8000, 1000), so it bears on
   the open question in NOTES.md. Asking again with a still crate at the stop gives (8000, 1000), on
   a socket. Should README.md tell callers to do that?
2. **A solid comb among many posts is slow, and README.md doesn't name that case.** A comb has n
   teeth, 250 wide and 100,000 high, one every 1000 along x. A post of 100 by 100 stands after each
   tooth, and the comb slides 1000 along y without touching any. `first_obstacle` takes 39 ms with
   n = 2,500, 3 s with 25,000 and 24 s with 75,000. If the comb is hollow, the last takes 29 ms. I
   haven't counted it as a bug, since no real cargo is likely to have so many teeth, and the ticket
   on gaps lets the worst moves take time in proportion to the product of the sizes.
