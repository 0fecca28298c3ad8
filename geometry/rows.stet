// Rows of 16 numbers, which are worked on as vectors, and keys that put a search in order.
//
// A float never decides a contact. It only rules out what's surely too late or never happens, and
// says what to try first.

must only panic explicitly

import masks { Lane16 }
import ../exact/times { Tick, ticks_per_move }

pub const row_size = 16

// An F32 operation is off by at most 2^-24 of its result, so this covers a chain of 16 of them.
pub const slack: F32 = 1.0 / 1_048_576.0

// A time that's after the end of any move.
pub const too_late: F32 = 2.0

// Something to try, which can't be met before a certain tick. It's that tick, with its last six
// bits replaced by the number of the thing.
pub type Key = u32
pub type Slot = Int where 0 <= it < 64

pub const no_key: Key = u32.max_value()

pub inline fn row<T: Copy>(zero: T, item: fn(Lane16) -> T) -> [T; row_size] {
  var items = [zero; row_size]
  for k in 0..row_size { items[k] = item(k) }
  items
}

pub inline fn key_of(time: F32, slot: Slot) -> Key {
  claim result == 64 * coarse_tick(time) + slot

  (u32(coarse_tick(time)) << 6) | u32(slot)
}

// A time's tick without its last six bits. No time counts as later than 2.
inline fn coarse_tick(time: F32) -> Int {
  (time * F32(ticks_per_move / 64)).to_int_clamped(0, ticks_per_move / 32)
}

pub inline fn slot_of(key: Key) -> Slot {
  claim result == key % 64

  Int(key & 63)
}

// A float that isn't before the tick.
pub inline fn horizon(limit: Tick) -> F32 { F32(limit) * ((1.0 + slack) / F32(ticks_per_move)) }

pub inline fn is_within(key: Key, limit: Tick) -> Bool {
  claim result == (key / 64 <= limit / 64)

  key <= (u32(limit) | 63)
}

pub inline fn first_key<n>(keys: [Key; n]) -> Key {
  claim every k in 0..n { result <= keys[k] }
  claim result == no_key or any k in 0..n { keys[k] == result }

  var least = no_key
  for k in 0..n { least = min(least, keys[k]) }
  least
}

// Keys up to the last one wrap around to the end, so after the greatest comes the least.
pub inline fn key_after<n>(keys: [Key; n], last: Key) -> Key {
  claim every k in 0..n {
    if keys[k] > last { last < result <= keys[k] }
  }

  claim result == last or any k in 0..n { keys[k] == result }

  var least = no_key
  for k in 0..n { least = min(least, keys[k] -% (last +% 1)) }

  least +% last +% 1
}

// Each of these is one instruction, where min and max also have to look for NaNs and -0.
pub inline fn lesser(a: F32, b: F32) -> F32 {
  if a < b { a } else { b }
}

pub inline fn greater(a: F32, b: F32) -> F32 {
  if a > b { a } else { b }
}

// Whether a float isn't after a tick, with room to spare for making a key of it.
pub spec fn is_early(time: F32, tick: Tick) -> Bool {
  opaque

  time.abs() <= 1e21 and F64(time) * F64(ticks_per_move) <= F64(tick) * 0.99999993 + 0.5
}

pub spec fn is_late(time: F32) -> Bool { 1.001 <= time <= 1e21 }

pub proof fn early_key_is_within(time: F32, slot: Slot, limit: Tick) {
  require is_early(time, limit)

  claim is_within(key_of(time, slot), limit)

  prove coarse_tick(time) * 64 <= limit
}

pub proof fn late_key_is_beyond(time: F32, slot: Slot, limit: Tick) {
  require is_late(time)

  claim not is_within(key_of(time, slot), limit)
}

// How many of the first few keys are below a number. A search that takes its keys in order has
// taken them all when this is all of them.
spec fn count_below(keys: [Key], count: Int, bound: Int) -> Int {
  require count <= keys.size
  decreases max(count, 0)
  claim 0 <= result <= max(count, 0)
  claim (result >= count) == every k in 0..count { keys[k] < bound }

  if count <= 0 {
    0
  } else {
    count_below(keys, count - 1, bound) + Int(keys[count - 1] < bound)
  }
}

// Whether a key is the next to take, when so many have been taken and all below a bound are done.
pub spec fn is_next(keys: [Key], count: Int, taken: Int, done: Int, key: Key) -> Bool {
  require 0 <= count <= keys.size

  count_below(keys, count, done) >= taken
    and (key == no_key or any k in 0..keys.size { keys[k] == key })
    and every k in 0..keys.size {
      if keys[k] >= done { done <= key <= keys[k] }
    }
}

pub proof fn count_rises(keys: [Key], count: Int, bound: Int, higher: Int, at: Int) {
  require 0 <= count <= keys.size, bound <= higher
  decreases count

  claim count_below(keys, count, higher)
    >= count_below(keys, count, bound) + Int(0 <= at < count and bound <= keys[at] < higher)

  if count > 0 { count_rises(keys, count - 1, bound, higher, at) }
}
