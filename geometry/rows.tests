test "a horizon is never before its tick, even one that a float can't hold" (tick: Tick) {
  for limit in [tick, (1 << 24) + 1, ticks_per_move - 33] {
    expect F64(horizon(limit)) * F64(ticks_per_move) >= F64(limit)
  }
}

test "keys are taken in order, and after the greatest comes the least" {
  keys = [key_of(0.5, 0), key_of(0.25, 1), key_of(0.5, 2), key_of(too_late, 3)]
  var key = first_key(keys)
  for slot in [1, 0, 2, 3, 1] {
    expect slot_of(key) == slot and is_within(key, ticks_per_move) == (slot != 3)
    key = key_after(keys, key)
  }
}
