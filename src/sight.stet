// What can be seen from a spot, and what's hidden. The world is flat, so lines of sight are
// straight.
import ./angle { Bearing }
import ./peaks { Peak }
import ./terrain { Point, Spot, Terrain }

// The grid flattens the crest of a pass, which would fill half the view from a person's own height.
const eye_height = 10.0

// How steeply a line of sight climbs, in millimeters for each kilometer.
pub type Slope = Int

pub const slope_scale = 1_000_000.0

fn slope_of(rise: F64, distance: F64) -> Slope {
  (slope_scale * rise / distance).to_int() else panic("a line of sight is vertical")
}

pub data Eye { point: Point, height: F64 }

pub fn Eye.new(ground: Terrain, spot: Spot) -> Eye {
  Eye { point: spot.point(), height: ground.height_at(spot.point()) + eye_height }
}

// A piece of ground, and the slope of the line from the eye to it.
pub data Sample { distance: F64, slope: Slope }

// The ground along one bearing, from the player's feet out to the edge of the map.
pub fn profile(ground: Terrain, eye: Eye, bearing: Bearing) -> List<Sample> {
  way = terrain.direction(bearing)
  var samples = List<Sample>(), distance = 10.0
  while terrain.is_on_map(eye.point + way * distance) {
    rise = ground.height_at(eye.point + way * distance) - eye.height
    samples.push(Sample { distance, slope: slope_of(rise, distance) })

    // Near ground looks larger, so it's sampled more closely.
    distance += min(distance / 25.0, 25.0)
  }

  samples
}

// For each line of sight, from the lowest up, returns the index of the sample that it shows, or
// `samples.size` if it clears them all.
pub fn first_hits(samples: [Sample], lines: [Slope]) -> List<Size> {
  require lines.is_sorted()

  claim result.size == lines.size
  claim every i in 0..lines.size { is_first_hit(samples, lines[i], result[i]) }

  // Ground that lies behind a ridge at least as high in the view is never shown.
  claim every shown in result {
    shown == samples.size or not is_behind_a_ridge(samples, shown)
  }

  var hits = List<Size>(), at: Size = 0
  for done, line in lines {
    invariant at == if done == 0 { 0 } else { hits[done - 1] }

    // Whatever the line below cleared, this one clears too.
    while at < samples.size and samples[at].slope < line { at += 1 }

    hits.push(at)
  }

  hits
}

spec fn is_first_hit(samples: [Sample], line: Slope, hit: Size) -> Bool {
  hit <= samples.size
    and (hit == samples.size or samples[hit].slope >= line)
    and every nearer in 0..hit { samples[nearer].slope < line }
}

spec fn is_behind_a_ridge(samples: [Sample], at: Size) -> Bool {
  at < samples.size and any nearer in 0..at { samples[nearer].slope >= samples[at].slope }
}

// The slope at which the sky begins. Where no ground rises above the sea of cloud, that's 0.
pub fn skyline(ground: Terrain, from: Spot, bearing: Bearing) -> Slope {
  var highest = 0
  for sample in profile(ground, Eye(ground, from), bearing) { highest = max(highest, sample.slope) }
  highest
}

// A peak is `clear` if enough of it shows to tell its shape.
pub type Visibility = hidden | tip | clear

const clear_depth = 200

// Ground this close to a summit is the peak itself, and not a ridge in front of it.
const crown_radius = 750.0

pub fn visibility(ground: Terrain, from: Spot, peak: Peak) -> Visibility {
  distance = F64(from.distance_to(peak.spot))
  if distance <= crown_radius { return :tip }

  eye = Eye(ground, from)
  in_front = profile(ground, eye, from.bearing_to(peak.spot))
    .filter(sample => sample.distance < distance - crown_radius)
  to_shoulder = slope_of(F64(peak.height - clear_depth) - eye.height, distance)
  hits = first_hits(in_front, [to_shoulder, summit_slope(ground, from, peak)])
  if hits[0] == in_front.size { :clear } else if hits[1] == in_front.size { :tip } else { :hidden }
}

pub fn summit_slope(ground: Terrain, from: Spot, peak: Peak) -> Slope {
  require from != peak.spot

  slope_of(F64(peak.height) - Eye(ground, from).height, F64(from.distance_to(peak.spot)))
}
