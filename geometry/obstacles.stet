// Finds the first of many obstacles, by searching only those near the mover's way, nearest first.

must only panic explicitly

import masks
import ./bounds { Approach, Rectangle }
import ./outlines { Outline }
import ./rows { first_key, is_within, key_after, key_of, no_key, row, row_size, slot_of }
import ./search { Contact, Search }

// So few obstacles aren't worth putting in order.
const few = 2

// A list is taken in pieces, so that the scratch space fits on the stack.
const piece_size = 512

// This many obstacles are put in order at once, which is all that keys can number.
const round_size = 64

// The positions in a piece of the obstacles that are near the mover's way. What follows them is
// scratch, which holds other positions in the piece.
type Shortlist { positions: [u16; piece_size + round_size], size: Size } where size <= piece_size

// The positions of the bits that are set in each byte, and then zeros.
const set_bits: [[u16; 8]; 256] = list_set_bits()

fn list_set_bits() -> [[u16; 8]; 256] {
  var lists = [[u16(0); 8]; 256]
  for byte in 0..256 {
    var rest = u64(byte)
    for k in 0..8 {
      if rest != 0 { lists[byte][k] = u16(masks.first_set_bit(rest)) }
      rest = masks.clear_first_set_bit(rest)
    }
  }

  lists
}

pub fn first_obstacle(mover: Outline, obstacles: [Outline]) -> (Size, Contact)? {
  var search = Search(proof_only(mover), proof_only(obstacles))
  if obstacles.size <= few {
    for index, obstacle in obstacles { search.try_obstacle(mover, obstacle, index) }
  } else {
    try_many(edit search, mover, obstacles)
  }

  index = try search.best_index()
  obstacle = obstacles.get(index) else panic("the search was given its index")
  (index, try search.contact(mover, obstacle))
}

simd fn try_many(edit search: Search, mover: Outline, obstacles: [Outline]) {
  approach = Approach(mover.bounds)
  for start in 0..obstacles.size by piece_size {
    piece = obstacles[start..min(start + piece_size, obstacles.size)]
    var near = Shortlist { positions: [0; piece_size + round_size], size: 0 }
    near.choose(piece, mover.sweep)
    for done in 0..near.size by round_size {
      positions = near.positions[done..done + round_size]
      count = min(near.size - done, round_size)
      try_round(piece, positions, count, mover, approach, edit search, start)
    }

    if search.limit == 0 { break }
  }
}

// Tries the obstacles at the first few positions, in the order that the mover reaches their boxes.
inline fn try_round(
  piece: [Outline],
  positions: [u16],
  count: Size,
  mover: Outline,
  approach: Approach,
  edit search: Search,
  start: Size,
) {
  require positions.size == round_size, 0 < count <= round_size

  // An obstacle whose box is all around the mover, as a wall's is, may be met at any time. It's
  // searched last, when the others have cut the move short.
  var keys = [no_key; round_size], surrounding: u64 = 0
  for at in 0..count by row_size {
    sweeps = row(mover.sweep, k => listed(piece, positions[at + k]).sweep)
    around = masks.bitmask_x16(k => sweeps[k].holds(mover.bounds.from))
    surrounding |= u64(around) << at
    for k in 0..row_size {
      is_left_out = (i32(k) >= i32(count - at)) | sweeps[k].holds(mover.bounds.from)
      key = key_of(approach.earliest_entry(sweeps[k]), at + k)
      keys[at + k] = key | if is_left_out { no_key } else { 0 }
    }
  }

  var key = first_key(keys)
  for _ in 0..count {
    if not is_within(key, search.limit) { break }
    try_listed(edit search, mover, piece, positions[slot_of(key)], start)
    key = key_after(keys, key)
  }

  surrounding &= u64.max_value() >> (round_size - count)
  while surrounding != 0 {
    try_listed(edit search, mover, piece, positions[masks.first_set_bit(surrounding)], start)
    surrounding = masks.clear_first_set_bit(surrounding)
  }
}

// A moving obstacle may be gone from the ground that it covers by the time the mover gets there.
inline fn try_listed(
  edit search: Search,
  mover: Outline,
  piece: [Outline],
  position: u16,
  start: Size,
) {
  obstacle = listed(piece, position)
  if obstacle.bounds.from == obstacle.bounds.to {
    search.try_near_obstacle(mover, obstacle, start + position)
  } else {
    search.try_obstacle(mover, obstacle, start + position)
  }
}

inline fn listed(piece: [Outline], position: u16) -> read Outline {
  piece.get(position) else panic("a shortlist holds positions in its piece")
}

// This is most of the work for a long list, and has no branch that depends on an obstacle.
inline fn Shortlist.choose(edit self, piece: [Outline], sweep: Rectangle) {
  require piece.size <= piece_size

  var meetings = [u8(0); piece_size / 8]
  for i in 0..piece.size / 8 {
    group = piece[8 * i..8 * i + 8]
    meetings[i] = sweep.meets_each(k => group[k].sweep)
  }

  var size: Size = 0, base = [u16(0); 8]
  at = piece.size / 8 * 8
  for i in 0..piece.size / 8 {
    for k in 0..8 { @positions[size + k] = base[k] +% set_bits[meetings[i]][k] }
    for k in 0..8 { base[k] +%= 8 }
    size += meetings[i].count_ones()
  }

  for position in at..piece.size {
    @positions[size] = u16(position)
    size += Int(piece[position].sweep.meets(sweep))
  }

  @size = size
}
