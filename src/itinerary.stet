// Chooses the passes of a trek, which are the places that the player starts from.
import random { Rng }
import ./angle { Bearing, degree }
import ./mountains { Mountains }
import ./sight
import ./terrain { Spot, Terrain, extent, spot_step }

pub const pass_count = 5

// The mountains and all five passes, including those that she has yet to reach.
pub type Itinerary { pub readonly range: Mountains, pub readonly passes: List<Spot> }
  claim @passes.size == pass_count
  claim every pass in @passes { has_landmarks(@range, pass) }
  claim are_spaced(@passes)

spec fn are_spaced(passes: [Spot]) -> Bool {
  every later in 0..passes.size {
    every earlier in 0..later { passes[earlier].distance_to(passes[later]) >= 1_500 }
  }
}

// About one range in seven has enough passes, so fewer than one seed in a million needs more.
const max_ranges = 100

// The first range of this seed has enough passes.
const spare_seed = 6

// A seed that has no luck in `tries` ranges gets the spare one.
pub fn Itinerary.new(edit rng: Rng, tries: Size = max_ranges) -> Itinerary {
  claim try_range.calls.size <= tries + 1
  claim terminates

  for _ in 0..tries {
    if try_range(edit rng) is some(found) { return found }
  }

  var spare = random.new(spare_seed)
  try_range(edit spare) else panic("the spare range has too few passes")
}

fn try_range(edit rng: Rng) -> Itinerary? {
  range = mountains.invent(edit rng)
  passes = try choose_passes(range, edit rng)
  Itinerary { range, passes }
}

const min_spacing = 1_500

fn choose_passes(range: Mountains, edit rng: Rng) -> List<Spot>? {
  claim if result is some(passes) {
    passes.size == pass_count and every pass in passes { has_landmarks(range, pass) }
  }

  claim if result is some(passes) { are_spaced(passes) }

  var candidates = saddles(range.ground), chosen = List<Spot>()
  rng.shuffle(edit candidates)
  for spot in candidates {
    if chosen.any(other => other.distance_to(spot) < min_spacing) { continue }
    if has_landmarks(range, spot) and has_open_sky(range.ground, spot) { chosen.push(spot) }
    if chosen.size == pass_count { return chosen }
  }

  none
}

// A pass's landmarks are three mapped peaks that are in clear sight, and well spread out.
pub fn has_landmarks(range: Mountains, spot: Spot) -> Bool {
  claim if result {
    any a: Bearing, b: Bearing, c: Bearing {
      go_round(a, b, c)
        and has_clear_peak(range, spot, a)
        and has_clear_peak(range, spot, b)
        and has_clear_peak(range, spot, c)
    }
  }

  clear = range.peaks.filter(peak => sight.is_clear(range.ground, spot, peak))
  bearings = clear.map(peak => spot.bearing_to(peak.spot))
  prove every bearing in bearings { has_clear_peak(range, spot, bearing) }
  is_well_spread(bearings)
}

spec fn has_clear_peak(range: Mountains, spot: Spot, bearing: Bearing) -> Bool {
  any peak in range.peaks {
    sight.is_clear(range.ground, spot, peak) and spot.bearing_to(peak.spot) == bearing
  }
}

// From the circle through three peaks, every spot sees the same angles between them. Peaks that
// surround the player keep her well inside that circle, where the angles fix one spot.
fn is_well_spread(bearings: [Bearing]) -> Bool {
  claim result == any a in bearings {
    any b in bearings {
      any c in bearings { go_round(a, b, c) }
    }
  }

  // Some three of them are all at least 60° apart.
  claim if result {
    any a in bearings {
      any b in bearings {
        any c in bearings { are_apart(a, b) and are_apart(b, c) and are_apart(c, a) }
      }
    }
  }

  // Whichever way she faces, they aren't all on one side of her.
  claim if result {
    every facing: Bearing {
      any bearing in bearings { is_on_the_left(bearing, facing) }
    }
  }

  for a in bearings {
    for b in bearings {
      for c in bearings {
        if is_good_gap(a, b) and is_good_gap(b, c) and is_good_gap(c, a) { return true }
      }
    }
  }

  false
}

fn is_good_gap(from: Bearing, to: Bearing) -> Bool {
  60 * degree <= angle.clockwise(from, to) <= 170 * degree
}

// Each is 60° to 170° clockwise of the one before.
spec fn go_round(a: Bearing, b: Bearing, c: Bearing) -> Bool {
  follows(b, a) and follows(c, b) and follows(a, c)
}

spec fn follows(next: Bearing, last: Bearing) -> Bool {
  60 * degree <= next - last <= 170 * degree or 190 * degree <= last - next <= 300 * degree
}

spec fn are_apart(a: Bearing, b: Bearing) -> Bool { 60 * degree <= (a - b).abs() <= 300 * degree }

spec fn is_on_the_left(bearing: Bearing, facing: Bearing) -> Bool {
  0 < facing - bearing < 180 * degree or bearing - facing > 180 * degree
}

const steepest_skyline: sight.Slope = 340_000  // about 19°

// Whether the whole skyline is low enough to see without looking up.
fn has_open_sky(ground: Terrain, spot: Spot) -> Bool {
  eye = sight.Eye(ground, spot)
  for degrees in 0..360 by 3 {
    ahead = sight.paces(ground, eye, degrees * degree)
    if ahead.any(pace => pace.slope > steepest_skyline) { return false }
  }

  true
}

const min_pass_height = terrain.cloud_top + 250.0

fn saddles(ground: Terrain) -> List<Spot> {
  var found = List<Spot>()
  for north in 0..=extent by spot_step {
    for east in 0..=extent by spot_step {
      spot = Spot { east, north }
      is_high = ground.height_at(spot.point()) >= min_pass_height
      if is_high and is_saddle(ground, spot, 100.0) and is_saddle(ground, spot, 300.0) {
        found.push(spot)
      }
    }
  }

  found
}

// On a walk round a pass, the ground is above it twice and below it twice.
fn is_saddle(ground: Terrain, spot: Spot, radius: F64) -> Bool {
  height = ground.height_at(spot.point())
  var crossings = 0, was_above = false
  for step in 0..=12 {
    way = terrain.direction(angle.turn(0, step * 30 * degree))
    is_above = ground.height_at(spot.point() + way * radius) > height
    if step > 0 and is_above != was_above { crossings += 1 }
    was_above = is_above
  }

  crossings >= 4
}
