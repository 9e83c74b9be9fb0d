import ./hiker
import ./summits { Summit }

test points {
  0      => 1_000
  141    => 1_000
  200    => 975
  2_150  => 250
  28_284 => 0
}

test "the title says how far off a guess was, and what it earned" {
  (east, north, title) = each(
    (0, 500, "Within a shout. 500 m off: 832 points"),
    (0, 1_500, "Not far out. 1,500 m off: 438 points"),
    (-4_000, 0, "The wrong ridge. 4,000 m off: 1 point"),
    (-4_100, 0, "Still lost. 4,100 m off: 0 points"),
  )

  // The pass is 1,500 m east and 1,300 m south of the center.
  var app = hiker.guessed_at(1_500 + east, -1_300 + north)
  expect hiker.play(edit app, "").text().starts_with(" {title} ")
}

test "a sighting is right, or of another peak, or of none that's mapped" {
  in_sight = [
    Summit { peak: 2, bearing: 359 * degree, slope: 0 },
    Summit { peak: 4, bearing: 3 * degree, slope: 0 },
  ]
  expect verdict(in_sight, [], 2, 0) == :right(degree)
  expect verdict(in_sight, [], 4, 0) == :mistaken(2)
  expect verdict(in_sight, [], 6, 2 * degree) == :mistaken(4)
  expect verdict(in_sight, [], 4, 10 * degree) == :unmapped
  expect verdict([], [], 4, 0) == :unmapped
}

test "a name is right within 2°, and within 6° unless another summit is nearer" {
  in_sight = [
    Summit { peak: 2, bearing: 359 * degree, slope: 0 },
    Summit { peak: 4, bearing: 2 * degree, slope: 0 },
    Summit { peak: 5, bearing: 12 * degree, slope: 0 },
  ]
  expect verdict(in_sight, [], 4, 0) == :right(2 * degree)
  expect verdict(in_sight, [], 4, 360 * degree - 1) == :mistaken(2)
  expect verdict(in_sight, [], 5, 18 * degree) == :right(6 * degree)
  expect verdict(in_sight, [], 5, 18 * degree + 1) == :unmapped

  // Halfway between two summits, neither is the nearer.
  expect verdict(in_sight, [], each(4, 5), 7 * degree) == :right(5 * degree)
  expect verdict(in_sight, [], 4, 7 * degree + 1) == :mistaken(5)
}

test "either of two tops under the crosshair is right, and a wrong name goes to the higher" {
  tops = [
    Summit { peak: 1, bearing: 9 * degree, slope: 0 },
    Summit { peak: 2, bearing: 352 * degree, slope: 0 },
  ]
  beside = [Summit { peak: 3, bearing: degree, slope: 0 }]
  expect verdict(beside, tops, 1, 0) == :right(9 * degree)
  expect verdict(beside, tops, 2, 0) == :right(8 * degree)
  expect verdict(beside, tops, 3, 0) == :right(degree)
  expect verdict(beside, tops, 4, 0) == :mistaken(1)
}
