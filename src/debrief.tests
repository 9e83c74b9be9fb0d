test points {
  0      => 1_000
  141    => 1_000
  200    => 975
  2_150  => 250
  28_284 => 0
}

test "a sighting is right, or of another peak, or of none that's mapped" {
  in_sight = [
    Landmark { peak: 2, bearing: 359 * degree, slope: 0 },
    Landmark { peak: 4, bearing: 3 * degree, slope: 0 },
  ]
  expect verdict(in_sight, 2, 0) == :right(degree)
  expect verdict(in_sight, 4, 0) == :right(3 * degree)
  expect verdict(in_sight, 6, 2 * degree) == :mistaken(4)
  expect verdict(in_sight, 4, 10 * degree) == :unmapped
  expect verdict([], 4, 0) == :unmapped
}
