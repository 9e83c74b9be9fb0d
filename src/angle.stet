// Angles are whole seconds of arc, so that turning never gathers a rounding error.

pub const degree = 3600
pub const full_circle = 360 * degree

// A direction, clockwise from north.
pub type Bearing = Int where 0 <= it < full_circle

// Turns clockwise, or the other way if `amount` is negative.
pub fn turn(from: Bearing, amount: Int) -> Bearing { (from + amount).floor_mod(full_circle) }

// How far one has to turn to the right to get from one bearing to the other.
pub fn clockwise(from: Bearing, to: Bearing) -> Bearing {
  claim turn(from, result) == to

  (to - from).floor_mod(full_circle)
}

// The shorter turn from one bearing to the other, which is negative if it's to the left.
pub fn offset(from: Bearing, to: Bearing) -> Int {
  claim turn(from, result) == to and result.abs() <= 180 * degree

  right = clockwise(from, to)
  if right > full_circle / 2 { right - full_circle } else { right }
}

pub fn to_radians(amount: Int) -> F64 { (F64(amount) / F64(degree)).to_radians() }

pub fn from_radians(radians: F64) -> Int {
  (radians.to_degrees() * F64(degree)).round().to_int() else panic("an angle isn't finite")
}

// Angles are shown to a tenth of a degree.
pub fn rounds_to_zero(amount: Int) -> Bool { -degree / 20 < amount < degree / 20 }

pub fn in_degrees(amount: Int) -> Text {
  if rounds_to_zero(amount) { "0.0°" } else { "{(F64(amount) / F64(degree)).to_fixed(1)}°" }
}

test "angles are measured across north" {
  expect clockwise(350 * degree, 10 * degree) == 20 * degree
  expect clockwise(10 * degree, 350 * degree) == 340 * degree
  expect offset(10 * degree, 350 * degree) == -20 * degree
}

test "a bearing survives a trip through radians" (bearing: Bearing) {
  expect from_radians(to_radians(bearing)) == bearing
}

expect in_degrees(47 * degree + 1800) == "47.5°"

test "an angle that rounds to zero has no sign" {
  expect [-180, -179, 179, 180].map(amount => in_degrees(amount))
    == ["-0.1°", "0.0°", "0.0°", "0.1°"]
  for amount in -degree..=degree { expect in_degrees(amount) != "-0.0°" }
}
