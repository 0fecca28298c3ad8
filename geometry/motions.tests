test "coordinates up to the limit are taken, and larger ones are refused" {
  far = Point { x: max_coordinate, y: -max_coordinate }
  expect Motion(far, far) succeeds

  n = each(max_coordinate + 1, -max_coordinate - 1, Int.max_value(), Int.min_value())
  bad = each(Point { x: n, y: 0 }, Point { x: 0, y: n })
  expect Motion(bad, far) fails :too_large(point) and point == bad
  expect Motion(far, bad) fails :too_large(point) and point == bad
}

expect "{Refusal.too_large(Point { x: 1, y: 500_000_001 })}"
  == "(1, 500000001) has a coordinate beyond ±500000000"
