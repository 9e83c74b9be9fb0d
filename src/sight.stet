// What can be seen from a spot, and what's hidden. The world is flat, so lines of sight are
// straight.
import vectors { Vec3 }
import ./angle { Bearing, degree }
import ./peaks { Peak }
import ./terrain { Point, Spot, Terrain }

// The grid flattens the crest of a pass, which would fill half the view from a person's own height.
const eye_height = 10.0

// How steeply a line of sight climbs, in millimeters for each kilometer.
pub type Slope = Int

pub const slope_scale = 1_000_000.0

fn slope_of(rise: F64, distance: F64) -> Slope {
  (slope_scale * rise / distance).to_int() else panic("a line of sight is vertical")
}

pub data Eye { point: Point, height: F64 }

pub fn Eye.new(ground: Terrain, spot: Spot) -> Eye {
  Eye { point: spot.point(), height: ground.height_at(spot.point()) + eye_height }
}

// A piece of ground, and the slope of the line from the eye to it.
pub data Sample { distance: F64, slope: Slope }

fn sample_at(ground: Terrain, eye: Eye, way: Point, distance: F64) -> Sample {
  rise = ground.height_at(eye.point + way * distance) - eye.height
  Sample { distance, slope: slope_of(rise, distance) }
}

const first_distance = 10.0

// Near ground looks larger, so it's sampled more closely.
fn next_distance(distance: F64) -> F64 { distance + min(distance / 25.0, 25.0) }

// The map's diagonal takes about 1,200.
const max_samples = terrain.extent / 10

// The ground along one bearing, from the player's feet out to the edge of the map.
pub fn profile(ground: Terrain, eye: Eye, bearing: Bearing) -> List<Sample> {
  // The nearest comes first, and there's no gap of more than 25 m, give or take rounding.
  claim every i in 1..result.size { 0.0 < result[i].distance - result[i - 1].distance < 25.001 }

  way = terrain.direction(bearing)
  var samples = List<Sample>(), distance = first_distance
  for taken in 0..max_samples {
    invariant first_distance <= distance <= first_distance + 26.0 * F64(taken)
    invariant samples.is_empty() or 0.0 < distance - samples[samples.size - 1].distance < 25.001

    if not terrain.is_on_map(eye.point + way * distance) { return samples }

    samples.push(sample_at(ground, eye, way, distance))
    distance = next_distance(distance)
  }

  panic("a line of sight never leaves the map")
}

// For each line of sight, from the lowest up, returns the index of the sample that it shows, or
// `samples.size` if it clears them all.
pub fn first_hits(samples: [Sample], lines: [Slope]) -> List<Size> {
  require lines.is_sorted()

  claim result.size == lines.size
  claim every i in 0..lines.size { is_first_hit(samples, lines[i], result[i]) }

  // Ground that lies behind a ridge at least as high in the view is never shown.
  claim every shown in result {
    shown == samples.size or not is_behind_a_ridge(samples, shown)
  }

  var hits = List<Size>(), at: Size = 0
  for done, line in lines {
    invariant at == if done == 0 { 0 } else { hits[done - 1] }

    // Whatever the line below cleared, this one clears too.
    while at < samples.size and samples[at].slope < line { at += 1 }

    hits.push(at)
  }

  hits
}

spec fn is_first_hit(samples: [Sample], line: Slope, hit: Size) -> Bool {
  hit <= samples.size
    and (hit == samples.size or samples[hit].slope >= line)
    and every nearer in 0..hit { samples[nearer].slope < line }
}

spec fn is_behind_a_ridge(samples: [Sample], at: Size) -> Bool {
  at < samples.size and any nearer in 0..at { samples[nearer].slope >= samples[at].slope }
}

// The slope at which the sky begins. Where no ground rises above the sea of cloud, that's 0.
pub fn skyline(ground: Terrain, from: Spot, bearing: Bearing) -> Slope {
  spec samples = profile(ground, Eye(ground, from), bearing)
  claim result >= 0 and every sample in samples { sample.slope <= result }
  claim result == 0 or any sample in samples { sample.slope == result }

  var highest = 0
  for sample in profile(ground, Eye(ground, from), bearing) { highest = max(highest, sample.slope) }
  highest
}

// A peak's top reaches this far below its summit.
const top_depth = 60

// This much of a peak has to show for its shape to be told.
const clear_depth = 200

// Ground this close to a summit is the peak itself, and not a ridge in front of it. Even a table's
// top lies within it.
const crown_radius = 750.0

// A piece of a top that looks narrower than this may be overlooked.
const sliver = degree / 2

// The view's samples can step over a sharp crest, so the ground between them is checked too.
pub fn is_clear(ground: Terrain, from: Spot, peak: Peak) -> Bool {
  not is_on_crown(from.point(), peak)
    and rises_over_ridges(ground, from, peak, clear_depth)
    and clears_every_crest(ground, from, peak)
}

// A crest between samples may hide this much of the clear depth. It's far less than a pixel, and
// refusing a pass changes a seed's trek.
const unseen_depth = 0.1

fn clears_every_crest(ground: Terrain, from: Spot, peak: Peak) -> Bool {
  eye = Vec3.of(from.point(), Eye(ground, from).height)
  target = Vec3.of(peak.spot.point(), F64(peak.height - clear_depth) + unseen_depth)
  at_crown = target.mix(eye, crown_radius / (target - eye).xy().length())
  ground.clearance(eye, at_crown) > 0.0
}

pub fn is_hidden(ground: Terrain, from: Spot, peak: Peak) -> Bool {
  // A needle's top can slip between samples, so the summit has a line of sight of its own.
  if is_on_crown(from.point(), peak) or rises_over_ridges(ground, from, peak, 0) { return false }

  half_width = angle.from_radians((crown_radius / F64(from.distance_to(peak.spot))).asin())
  steps = half_width / sliver
  for step in -steps..=steps {
    bearing = angle.turn(from.bearing_to(peak.spot), step * sliver)
    if top_slope(ground, from, peak, bearing) is not none { return false }
  }

  true
}

// How high in the view a peak's top shows on this bearing, if it shows there at all. This takes the
// samples that the view is painted from, but stops once the top is passed or covered.
pub fn top_slope(ground: Terrain, from: Spot, peak: Peak, bearing: Bearing) -> Slope? {
  (eye, way) = (Eye(ground, from), terrain.direction(bearing))
  to_summit = (peak.spot.point() - eye.point).length()
  (near, far) = (max(to_summit - crown_radius, first_distance), to_summit + crown_radius)
  rise = F64(peak.height) - eye.height
  over_crown = max(slope_of(rise, near), slope_of(rise, far))

  var distance = first_distance, highest = Int.min_value(), top: Slope? = none
  while distance <= far and highest < over_crown {
    slope = sample_at(ground, eye, way, distance).slope
    if slope > highest and is_on_top(ground, eye.point + way * distance, peak) { top = slope }
    highest = max(highest, slope)
    distance = next_distance(distance)
  }

  top
}

fn is_on_crown(point: Point, peak: Peak) -> Bool {
  (point - peak.spot.point()).length() <= crown_radius
}

fn is_on_top(ground: Terrain, point: Point, peak: Peak) -> Bool {
  is_on_crown(point, peak) and ground.height_at(point) >= F64(peak.height - top_depth)
}

// Whether the summit stands `depth` or more over the ridges that are straight in front of it.
fn rises_over_ridges(ground: Terrain, from: Spot, peak: Peak, depth: Int) -> Bool {
  distance = F64(from.distance_to(peak.spot))
  eye = Eye(ground, from)
  in_front = profile(ground, eye, from.bearing_to(peak.spot))
    .filter(sample => sample.distance < distance - crown_radius)
  line = slope_of(F64(peak.height - depth) - eye.height, distance)
  first_hits(in_front, [line])[0] == in_front.size
}

pub fn summit_slope(ground: Terrain, from: Spot, peak: Peak) -> Slope {
  require from != peak.spot

  slope_of(F64(peak.height) - Eye(ground, from).height, F64(from.distance_to(peak.spot)))
}
