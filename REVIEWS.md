# Reviews

## 2027-01-09, after "Put the stop on a deck socket"
**No bug found.** I tried these from a separate project that imports the package:

- 37,000 random scenes against a new exact model in Python, for all six queries on outlines. They
  had all three forms, turns, repeated obstacles, tiny grids, and grids stretched to the limits and
  nudged. Times, lowest terms, floats, safe times, features, the order of touches, stops and sockets
  all agreed, and no stop left the next move stuck.
- 1,500 pairs of outlines of up to 2,049 corners. Each gave the same times when swapped, rotated,
  and with the obstacle split into a list of its edges.
- The largest and smallest Ints as coordinates, gaps, pitches and fractions, the memory of a stop on
  a socket with 1 to 1,048,577 corners, 300,000 obstacles, and README.md's three programs.
- The speed of rings, turns, landings and skims of 2,000 and 20,000 corners.

### For the owner to decide
README.md names each of these gaps, but they could hurt a user. "The crate" is 1200 by 800, and a
rectangle's corners go counterclockwise from its bottom left.

1. **A turning crate's stop is too small for the crate, even on a socket.** Move the crate from
   (1000, 1000) to the corners (5000, 1000), (5000, 2200), (4200, 2200), (4200, 1000), with a gap of
   50 and a pitch of 100, toward a solid wall from (3800, 0) to (4300, 6000). It stops on a socket
   at (3200, 1000), (3735, 1664), (3293, 2021), (2757, 1357), which is 853 by 568. The real crate,
   lashed there at that angle, reaches about 150 into the wall. A half turn can shrink it to 15
   by 9. Nothing in the answer says that the shape has changed. Should it?
2. **A turn that's called clear may hit something.** A beam from (0, 0) to (1000, 0) turns to end at
   (0, 1000). There's no contact with a post from (600, 600) to (650, 650), and no approach with a
   gap of 50. The real beam swings through the post.
3. **The slow cases multiply, and a gap makes a skim about 60 times slower.** README.md's table
   shows neither. A *rail* here is a path with a corner every (1000, 1000), and the gap is 50.
   - A rail of n corners from (0, 200) slides by (1000n, 1000n), along a still rail of 2n corners
     from (0, 0). With n = 2,000, `first_obstacle` takes 13 ms and `first_approach` 0.9 s. With
     n = 20,000, they take 1.7 s and 104 s.
   - A rail of 500 corners from (0, 0) slides by (500001, 500000), along a still rail of 1,000 from
     (200, 0). It ends in a slot of three paths: (994000, 994100) to (997000, 997100),
     (994101, 994000) to (997101, 997000), and (996800, 997200) to (997200, 996800).
     `first_approach` takes 63 ms, and `find_stop` takes 218 s to give the start. The table has
     0.3 s for a squeezed stop of 10,000 corners. The slot leaves less than one unit to spare, so I
     haven't counted this as a real user's input.
4. **A mover that starts within the gap can't be backed out.** With a gap of 50, the crate at
   (3750, 1800) is sent 2000 to the left, straight away from a pillar from (5000, 2000) to
   (5500, 2500). It stays where it is, so the caller has to try again with a smaller gap.

README.md also says that an importer first waits about a minute. `stet add` took two and a half
minutes here, on four cores.
