// Finds the first of many obstacles, by searching only those near the mover's way, nearest first.
// With a gap, it finds the first that the mover comes within the gap of.

must only panic explicitly

part proofs/obstacles

import masks
import ../exact/instants { Instant }
import ./bounds { Probe, Lane8, Rectangle }
import ./contacts { Contact, is_met_by }
import ./hits { Touch }
import ./motions { Gap }
import ./outlines { Outline, widened_bounds }
import ./rows {
  Key, Slot, count_rises, early_key_is_within, is_next, first_key, is_within, key_after, key_of,
  no_key, row, row_size, slot_of,
}
import ./search { Event, Search }

// So few obstacles aren't worth putting in order.
const few = 2

// A list is taken in pieces, so that the scratch space fits on the stack.
const piece_size = 512

// This many obstacles are put in order at once, which is all that keys can number.
const round_size = 64

// The positions in a piece of the obstacles that are near the mover's way. What follows them is
// scratch, which holds other positions in the piece.
type Shortlist { positions: [u16; piece_size + round_size], size: Size } where size <= piece_size

type Bit = u16 where it < 8

// The positions of the bits that are set in each byte, and then zeros.
const set_bits: [[Bit; 8]; 256] = list_set_bits()

fn list_set_bits() -> [[Bit; 8]; 256] {
  var lists: [[Bit; 8]; 256] = [[0; 8]; 256]
  for byte in 0..256 {
    var rest = u64(byte)
    for k in 0..8 {
      if rest != 0 { lists[byte][k] = u16(masks.first_set_bit(rest)) }
      rest = masks.clear_first_set_bit(rest)
    }
  }

  lists
}

pub fn first_obstacle(mover: Outline, obstacles: [Outline], gap: Gap = 0) -> (Size, Contact)? {
  proved require mover.fits(gap)
  claim if result is some((index, contact)) {
    index < obstacles.size and contact.is_real(mover, obstacles[index], gap)
  }

  claim every index in 0..obstacles.size {
    comes_first(result, mover, obstacles[index], index, gap)
  }

  var search = Search(proof_only(mover), proof_only(obstacles), gap)
  if obstacles.size <= few {
    for index, obstacle in obstacles { search.try_obstacle(mover, obstacle, index) }
  } else {
    try_many(edit search, mover, obstacles)
  }

  spec searched = search
  index = search.best_index() else {
    prove every other in 0..obstacles.size {
      comes_first(none, mover, obstacles[other], other, gap)
    } by {
      searched.comes_first(mover, obstacles[other], other, none)
    }

    return none
  }

  contact = search.contact(mover, obstacles[index]) else never
  prove every other in 0..obstacles.size {
    comes_first((index, contact), mover, obstacles[other], other, gap)
  } by {
    searched.comes_first(mover, obstacles[other], other, contact)
  }

  (index, contact)
}

// Whether the contact that was found is no later than any touch with the obstacle at an index, and
// is strictly earlier if that obstacle is listed before its own.
pub spec fn comes_first(
  found: (Size, Contact)?,
  mover: Outline,
  obstacle: Outline,
  index: Int,
  gap: Gap,
) -> Bool {
  every touch: Touch {
    every t: Instant {
      if touch.is_true(mover, obstacle, t, gap) {
        found is some((met, contact))
          and is_met_by(contact, t)
          and (met <= index or not t.is_by(contact.time.instant()))
      }
    }
  }
}

// Whether a move is never within the gap of any obstacle.
pub spec fn stays_clear(move: Outline, obstacles: [Outline], gap: Gap) -> Bool {
  every index in 0..obstacles.size {
    every touch: Touch {
      every t: Instant { not touch.is_true(move, obstacles[index], t, gap) }
    }
  }
}

simd fn try_many(edit search: Search, mover: Outline, obstacles: [Outline]) {
  proved require search.is_among(mover, obstacles), search.best_index() is none
  claim search.follows(old search) and every index in 0..obstacles.size { search.has_tried(index) }

  bounds = widened_bounds(mover, search.gap)
  probe = Probe(bounds)
  for start in 0..obstacles.size by piece_size {
    // The pieces so far are done, and the best is in one of them.
    invariant search.follows(old search) and is_best_below(search, start)
    invariant every index in 0..start { search.has_tried(index) }

    piece = obstacles[start..min(start + piece_size, obstacles.size)]
    var near = Shortlist { positions: [0; piece_size + round_size], size: 0 }
    near.choose(piece, bounds.sweep())
    for done in 0..near.size by round_size {
      invariant every index in 0..start { search.has_tried(index) }
      invariant every k in 0..done { search.has_tried(start + near.positions[k]) }

      positions = near.positions[done..done + round_size]
      count = min(near.size - done, round_size)
      try_round(piece, positions, count, mover, probe, edit search, start)
    }

    prove every index in start..start + piece.size { search.has_tried(index) } by {
      far_is_tried(search, mover, piece[index - start], index)
    }

    prove if search.limit == 0 {
      every index in start + piece.size..obstacles.size { search.has_tried(index) }
    } by {
      rest_are_tried(search, mover, obstacles, start + piece.size)
    }

    if search.limit == 0 { break }
  }
}

// Tries the obstacles at the first few positions, in the order that the mover reaches their boxes.
inline fn try_round(
  piece: [Outline],
  positions: [u16],
  count: Size,
  mover: Outline,
  probe: Probe,
  edit search: Search,
  start: Size,
) {
  require positions.size == round_size, 0 < count <= round_size
  proved require is_piece(search, mover, piece, start), is_best_below(search, start + piece.size)
  proved require probe.is_of(mover.bounds.with_margin(search.gap)),
    every k in 0..round_size { positions[k] < piece.size }
  claim search.follows(old search) and is_best_below(search, start + piece.size)
  claim every k in 0..count { search.has_tried(start + positions[k]) }

  // An obstacle whose box is all around the mover, as a wall's is, may be met at any time. It's
  // searched last, when the others have cut the move short.
  var keys = [no_key; round_size], surrounding: u64 = 0
  for at in 0..count by row_size {
    invariant every k in 0..at {
      has_bit(surrounding, k)
        or keys[k] == key_of(probe.earliest_entry(piece[positions[k]].sweep), k)
    }

    sweeps = row(mover.sweep, k => listed(piece, positions[at + k]).sweep)
    around = masks.bitmask_x16(k => sweeps[k].holds(mover.bounds.from))
    surrounding |= u64(around) << at
    for k in 0..row_size {
      invariant has_slots(keys, count)
      invariant every j in 0..min(at + k, count) {
        has_bit(surrounding, j)
          or keys[j] == key_of(probe.earliest_entry(piece[positions[j]].sweep), j)
      }

      is_left_out = (i32(k) >= i32(count - at)) | sweeps[k].holds(mover.bounds.from)
      key = key_of(probe.earliest_entry(sweeps[k]), at + k)
      keys[at + k] = key | if is_left_out { no_key } else { 0 }
    }
  }

  var key = first_key(keys)
  spec var done = 0
  for _taken in 0..count {
    invariant is_next(keys, count, _taken, done, key)
    invariant every k in 0..count {
      if keys[k] < done { search.has_tried(start + positions[k]) }
    }

    if not is_within(key, search.limit) {
      prove every k in 0..count {
        has_bit(surrounding, k) or search.has_tried(start + positions[k])
      } by {
        if keys[k] >= done {
          late_is_tried(search, mover, probe, piece[positions[k]], start + positions[k], k)
        }
      }

      break
    }

    try_listed(edit search, mover, piece, positions[slot_of(key)], start)
    proof count_rises(keys, count, done, max(done, key + 1), slot_of(key))
    spec done = max(done, key + 1)
    key = key_after(keys, key)
  }

  surrounding &= u64.max_value() >> (round_size - count)
  while surrounding != 0 {
    invariant every k in 0..count {
      has_bit(surrounding, k) or search.has_tried(start + positions[k])
    }

    try_listed(edit search, mover, piece, positions[masks.first_set_bit(surrounding)], start)
    surrounding = masks.clear_first_set_bit(surrounding)
  }
}

// A moving obstacle may be gone from the ground that it covers by the time the mover gets there.
inline fn try_listed(
  edit search: Search,
  mover: Outline,
  piece: [Outline],
  position: u16,
  start: Size,
) {
  proved require is_piece(search, mover, piece, start), position < piece.size
  claim search.follows_with(old search, start + position) and search.has_tried(start + position)

  obstacle = listed(piece, position)
  if obstacle.bounds.from == obstacle.bounds.to {
    search.try_near_obstacle(mover, obstacle, start + position)
  } else {
    search.try_obstacle(mover, obstacle, start + position)
  }
}

inline fn listed(piece: [Outline], position: u16) -> read Outline {
  proved require position < piece.size

  piece[position]
}

// This is most of the work for a long list, and has no branch that depends on an obstacle.
inline fn Shortlist.choose(edit self, piece: [Outline], sweep: Rectangle) {
  require piece.size <= piece_size
  proved require @is_within(piece.size)
  claim @is_within(piece.size)
  claim every position in 0..piece.size {
    if sweep.shares_a_point(piece[position].sweep) { @lists(position) }
  }

  var meetings = [u8(0); piece_size / 8]
  for i in 0..piece.size / 8 {
    invariant every position in 0..8 * i {
      has_bit(meetings[position / 8], position % 8) == sweep.shares_a_point(piece[position].sweep)
    }

    group = piece[8 * i..8 * i + 8]
    meetings[i] = sweep.meets_each(k => group[k].sweep)
  }

  var size: Size = 0, base = [u16(0); 8]
  at = piece.size / 8 * 8
  for i in 0..piece.size / 8 {
    invariant size <= 8 * i and @is_within(piece.size) and every k in 0..8 { base[k] == 8 * i }
    invariant every position in 0..8 * i {
      if has_bit(meetings[position / 8], position % 8) { is_listed(@positions, size, position) }
    }

    for k in 0..8 { @positions[size + k] = base[k] +% set_bits[meetings[i]][k] }
    for k in 0..8 { base[k] +%= 8 }
    prove every position in 8 * i..8 * i + 8 {
      if has_bit(meetings[i], position % 8) {
        is_listed(@positions, size + meetings[i].count_ones(), position)
      }
    } by {
      bit_is_listed(meetings[i], position % 8)
    }

    size += meetings[i].count_ones()
  }

  for position in at..piece.size {
    invariant every done in 0..position {
      if sweep.shares_a_point(piece[done].sweep) { is_listed(@positions, size, done) }
    }

    @positions[size] = u16(position)
    size += Int(piece[position].sweep.meets(sweep))
  }

  @size = size
}
