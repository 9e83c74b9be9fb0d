// What she misread: how the view from her guess differs from the real one.
import ./angle { Bearing }
import ./mountains { Mountains }
import ./peaks { Peak, PeakId }
import ./sight { Slope }
import ./summits { Summit }
import ./terrain { Spot, Terrain }

// The angles are from the real view to the guess's, with north lined up.
pub type Finding =
  | moved(peak: PeakId, right: Int, higher: Int)
  | hidden(peak: PeakId)
  | underfoot(peak: PeakId)
  | misfit(higher: Int)
  | agreement

// What becomes of a summit that's in sight from the pass, if she stands at her guess.
pub fn of_summit(range: Mountains, real: Summit, guess: Spot) -> Finding {
  guessed = summits.summit_of(range, guess, real.peak) else return :underfoot(real.peak)
  if sight.is_hidden(range.ground, guess, range.peaks[real.peak]) { return :hidden(real.peak) }

  :moved(real.peak, angle.offset(real.bearing, guessed.bearing), rise(real.slope, guessed.slope))
}

// How far her line is above the real skyline on this bearing.
pub fn misfit(ground: Terrain, pass: Spot, guess: Spot, bearing: Bearing) -> Int {
  rise(sight.skyline(ground, pass, bearing), sight.skyline(ground, guess, bearing))
}

// The position of the greatest misfit either way, or of the first on a tie.
pub fn worst(misfits: [Int]) -> Size {
  require not misfits.is_empty()

  claim result < misfits.size
  claim every other in misfits { other.abs() <= misfits[result].abs() }
  claim every earlier in 0..result { misfits[earlier].abs() < misfits[result].abs() }

  misfits.find_max_by(amount => amount.abs()) else panic("there are no misfits")
}

// The angle up from one line of sight to another.
fn rise(from: Slope, to: Slope) -> Int {
  angle.from_radians((F64(to) / sight.slope_scale).atan() - (F64(from) / sight.slope_scale).atan())
}

pub fn Finding.sentence(self, peaks: [Peak]) -> Text {
  match self {
    :moved(peak, right, higher) => about(peaks, peak, movement(right, higher))
    :hidden(peak) => about(peaks, peak, "hidden")
    :underfoot(peak) => about(peaks, peak, "underfoot")
    :misfit(higher) => "Your line is {in_words(higher, "too high", "too low")} here."
    :agreement => "The skylines agree."
  }
}

fn about(peaks: [Peak], id: PeakId, state: Str) -> Text {
  "From your guess, {id + 1} {peaks[id].title()} is {state}."
}

fn movement(right: Int, higher: Int) -> Text {
  var parts = List<Text>()
  if not angle.rounds_to_zero(right) { parts.push(in_words(right, "right", "left")) }
  if not angle.rounds_to_zero(higher) { parts.push(in_words(higher, "higher", "lower")) }
  if parts.is_empty() { "no different" } else { parts.join(" and ") }
}

fn in_words(amount: Int, positive: Str, negative: Str) -> Text {
  "{angle.in_degrees(amount.abs())} {if amount > 0 { positive } else { negative }}"
}
