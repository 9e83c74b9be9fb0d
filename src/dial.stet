// The numbers under the mountains, in the view and in the sketch alike.
import ./angle { degree }
import ./notebook { Reading }
import ./trek { Trek }

// What's shown under the crosshair. The dial has no 360.
pub fn readout(trek: Trek) -> Text {
  is_nearly_round = angle.rounds_to_zero(angle.full_circle - trek.reading())
  " {angle.in_degrees(if is_nearly_round { 0 } else { trek.reading() })} "
}

// A number whose middle is this many pixels from the readout's is clear of it. That's 6.5 columns:
// half of the widest readout, a gap, and half of a number with three digits.
pub const readout_clearance = 13

// The numbers are at least this many pixels apart, which is 8 columns.
const min_spacing = 16

// The degrees from one number to the next. It's the finest round step that leaves them room, and
// goes evenly into `span` degrees. `pixels_in` says how wide an angle is on the screen.
pub fn step(span: Int, pixels_in: fn(Reading) -> Int) -> Int? {
  [1, 2, 5, 10, 20, 30].first_where(
    degrees => span % degrees == 0 and pixels_in(degrees * degree) >= min_spacing
  )
}

test "the step is the finest that has room and fits the span" {
  expect step(360, amount => 16 * amount / degree) == 1
  expect step(360, amount => 15 * amount / degree) == 2
  expect step(45, amount => 15 * amount / degree) == 5
  expect step(360, amount => amount / degree / 2) is none
}
