// What can be seen from a spot, and what's hidden. The world is flat, so lines of sight are
// straight.
//
// Three questions say how well a peak shows. From best to worst, it's one of these:
// - `is_clear`: enough of it shows to tell its shape. Only the choice of passes asks this.
// - None of the three: nothing else is in front of its summit, but it isn't clear.
// - `is_summit_covered` alone: something is in front of its summit, but some of its top shows to
//   one side. Its label says that it's behind.
// - `is_summit_covered` and `is_hidden`: none of its top shows. Any other peak is "in sight".
import vectors { Vec3 }
import ./angle { Bearing, degree }
import ./peaks { Peak }
import ./terrain { Point, Spot, Terrain }

// The grid flattens the crest of a pass, which would fill half the view from a person's own height.
const eye_height = 10.0

// How steeply a line of sight climbs, in millimeters for each kilometer.
pub type Slope = Int

pub const slope_scale = 1_000_000.0

pub fn slope_of(rise: F64, distance: F64) -> Slope {
  (slope_scale * rise / distance).to_int() else panic("a line of sight is vertical")
}

pub data Eye { point: Point, height: F64 }

pub fn Eye.new(ground: Terrain, spot: Spot) -> Eye {
  Eye { point: spot.point(), height: ground.height_at(spot.point()) + eye_height }
}

// A piece of ground, and the slope of the line from the eye to it.
pub data Sample { distance: F64, slope: Slope }

fn sample_at(ground: Terrain, eye: Eye, way: Point, distance: F64) -> Sample {
  rise = ground.height_at(eye.point + way * distance) - eye.height
  Sample { distance, slope: slope_of(rise, distance) }
}

const first_distance = 10.0

// Near ground looks larger, so it's sampled more closely.
fn next_distance(distance: F64) -> F64 { distance + min(distance / 25.0, 25.0) }

// The map's diagonal takes about 1,200.
const max_samples = terrain.extent / 10

// A walk may be cut short. It ends with the first pace that's beyond this distance, or that stands
// as high in the view as this slope.
pub data Limit { distance: F64 = F64.infinity(), slope: Slope = Int.max_value() }

// The ground at each pace along one bearing, from the player's feet out to the edge of the map.
// Paces can step over a crest, so what she sees goes by `profile`.
pub fn paces(ground: Terrain, eye: Eye, bearing: Bearing, limit: Limit = Limit {}) -> List<Sample> {
  // The nearest comes first, and there's no gap of more than 25 m, give or take rounding.
  claim every i in 1..result.size { 0.0 < result[i].distance - result[i - 1].distance < 25.0001 }

  way = terrain.direction(bearing)
  var samples = List<Sample>(), distance = first_distance
  for taken in 0..max_samples {
    invariant first_distance <= distance <= first_distance + 26.0 * F64(taken)
    invariant samples.is_empty() or 0.0 < distance - samples[samples.size - 1].distance < 25.0001

    if not terrain.is_on_map(eye.point + way * distance) { return samples }

    pace = sample_at(ground, eye, way, distance)
    samples.push(pace)
    if distance > limit.distance or pace.slope >= limit.slope { return samples }

    distance = next_distance(distance)
  }

  panic("a line of sight never leaves the map")
}

// The paces, and any crests that show between them, so that no line of sight passes through ground.
pub fn profile(
  ground: Terrain,
  eye: Eye,
  bearing: Bearing,
  limit: Limit = Limit {},
) -> List<Sample> {
  claim every i in 1..result.size { 0.0 < result[i].distance - result[i - 1].distance < 25.001 }

  way = terrain.direction(bearing)
  paced = paces(ground, eye, bearing, limit)
  var samples = List<Sample>(), highest = Int.min_value()
  for index, pace in paced {
    invariant if index == 0 {
      samples.is_empty()
    } else {
      samples.size > 0 and identical(samples[samples.size - 1], paced[index - 1])
    }

    invariant every i in 1..samples.size {
      0.0 < samples[i].distance - samples[i - 1].distance < 25.001
    }

    highest = max(highest, pace.slope)
    if index > 0 and crest_over(highest, ground, eye, way, paced[index - 1], pace) is some(crest) {
      prove 0.0 < pace.distance - paced[index - 1].distance < 25.0001
      prove 0.0 < crest.distance - paced[index - 1].distance < 25.001
      prove 0.0 < pace.distance - crest.distance < 25.001
      samples.push(crest)
      highest = crest.slope
    }

    prove index == 0 or 0.0 < pace.distance - samples[samples.size - 1].distance < 25.001
    samples.push(pace)
  }

  samples
}

// The ground that's highest in the view between two paces, if it's over this line of sight.
fn crest_over(
  line: Slope,
  ground: Terrain,
  eye: Eye,
  way: Point,
  near: Sample,
  far: Sample,
) -> Sample? {
  claim if result is some(crest) { near.distance < crest.distance < far.distance }

  // Most ground is too far under the line to reach it in half a pace.
  reach = slope_scale * ground.steepest * 0.5 * (far.distance - near.distance)
  if F64(line - max(near.slope, far.slope)) * near.distance > reach { return none }

  var highest = Sample { ..near, slope: line }
  from = Vec3.of(eye.point, eye.height)
  ground.each_possible_crest(from, way, near.distance, far.distance, distance => {
    sample = sample_at(ground, eye, way, distance)
    if sample.slope > highest.slope { highest = sample }
  })

  if near.distance < highest.distance < far.distance { highest } else { none }
}

// For each line of sight, from the lowest up, returns the index of the sample that it shows, or
// `samples.size` if it clears them all.
pub fn first_hits(samples: [Sample], lines: [Slope]) -> List<Size> {
  require lines.is_sorted()

  claim result.size == lines.size
  claim every i in 0..lines.size { is_first_hit(samples, lines[i], result[i]) }

  // Ground that lies behind a ridge at least as high in the view is never shown.
  claim every shown in result {
    shown == samples.size or not is_behind_a_ridge(samples, shown)
  }

  var hits = List<Size>(), at: Size = 0
  for done, line in lines {
    invariant at == if done == 0 { 0 } else { hits[done - 1] }

    // Whatever the line below cleared, this one clears too.
    while at < samples.size and samples[at].slope < line { at += 1 }

    hits.push(at)
  }

  hits
}

spec fn is_first_hit(samples: [Sample], line: Slope, hit: Size) -> Bool {
  hit <= samples.size
    and (hit == samples.size or samples[hit].slope >= line)
    and every nearer in 0..hit { samples[nearer].slope < line }
}

spec fn is_behind_a_ridge(samples: [Sample], at: Size) -> Bool {
  at < samples.size and any nearer in 0..at { samples[nearer].slope >= samples[at].slope }
}

// The slope at which the sky begins. Where no ground rises above the sea of cloud, that's 0.
pub fn skyline(ground: Terrain, from: Spot, bearing: Bearing) -> Slope {
  spec samples = profile(ground, Eye(ground, from), bearing)
  claim result >= 0 and every sample in samples { sample.slope <= result }
  claim result == 0 or any sample in samples { sample.slope == result }

  var highest = 0
  for sample in profile(ground, Eye(ground, from), bearing) { highest = max(highest, sample.slope) }
  highest
}

// A peak's top reaches this far below its summit.
const top_depth = 60

// This much of a peak has to show for its shape to be told.
const clear_depth = 200

// Ground this close to a summit is the peak itself, and not a ridge in front of it. Even a table's
// top lies within it.
const crown_radius = 750.0

// A piece of a top that looks narrower than this may be overlooked.
const sliver = degree / 2

// A crest between paces may hide this much of the clear depth, which is far less than a pixel.
const unseen_depth = 0.1

// This makes two checks. The paces have to leave all of the clear depth showing, but they can step
// over a crest. So the ground between them has to as well, apart from the unseen depth. One exact
// check would differ by only that much, but would let in or refuse the odd pass, and so change the
// trek that a seed gives.
pub fn is_clear(ground: Terrain, from: Spot, peak: Peak) -> Bool {
  if is_on_crown(from.point(), peak) { return false }

  limit = Limit { distance: distance_to_crown(from, peak) }
  ahead = paces(ground, Eye(ground, from), from.bearing_to(peak.spot), limit)
  rises_over(ahead, ground, from, peak, clear_depth) and clears_every_crest(ground, from, peak)
}

fn clears_every_crest(ground: Terrain, from: Spot, peak: Peak) -> Bool {
  eye = Vec3.of(from.point(), Eye(ground, from).height)
  target = Vec3.of(peak.spot.point(), F64(peak.height - clear_depth) + unseen_depth)
  at_crown = target.mix(eye, crown_radius / (target - eye).xy().length())
  ground.clearance(eye, at_crown) > 0.0
}

// Only a ridge or another peak can cover a summit, and not the peak's own shoulder.
pub fn is_summit_covered(ground: Terrain, from: Spot, peak: Peak) -> Bool {
  if is_on_crown(from.point(), peak) { return false }

  limit = Limit { distance: distance_to_crown(from, peak) }
  ahead = profile(ground, Eye(ground, from), from.bearing_to(peak.spot), limit)
  not rises_over(ahead, ground, from, peak, 0)
}

// Where the summit is covered, this looks across the whole crown for another piece of the top.
pub fn is_hidden(ground: Terrain, from: Spot, peak: Peak) -> Bool {
  if not is_summit_covered(ground, from, peak) { return false }

  half_width = angle.from_radians((crown_radius / F64(from.distance_to(peak.spot))).asin())
  steps = half_width / sliver
  for step in -steps..=steps {
    bearing = angle.turn(from.bearing_to(peak.spot), step * sliver)
    if top_slope(ground, from, peak, bearing) is not none { return false }
  }

  true
}

// How high in the view a peak's top shows on this bearing, if it shows there at all.
pub fn top_slope(ground: Terrain, from: Spot, peak: Peak, bearing: Bearing) -> Slope? {
  (eye, way) = (Eye(ground, from), terrain.direction(bearing))
  var highest = Int.min_value(), top: Slope? = none
  for sample in profile(ground, eye, bearing, limit_of_top(eye, peak)) {
    if sample.slope <= highest { continue }

    highest = sample.slope
    if is_on_top(ground, eye.point + way * sample.distance, peak) { top = highest }
  }

  top
}

// No more of a top can show once a walk has passed the crown, or met ground that covers all of it.
fn limit_of_top(eye: Eye, peak: Peak) -> Limit {
  to_summit = (peak.spot.point() - eye.point).length()
  (near, far) = (max(to_summit - crown_radius, first_distance), to_summit + crown_radius)
  rise = F64(peak.height) - eye.height
  Limit { distance: far, slope: max(slope_of(rise, near), slope_of(rise, far)) }
}

fn is_on_crown(point: Point, peak: Peak) -> Bool {
  (point - peak.spot.point()).length() <= crown_radius
}

fn distance_to_crown(from: Spot, peak: Peak) -> F64 {
  F64(from.distance_to(peak.spot)) - crown_radius
}

fn is_on_top(ground: Terrain, point: Point, peak: Peak) -> Bool {
  is_on_crown(point, peak) and ground.height_at(point) >= F64(peak.height - top_depth)
}

// Whether the summit stands `depth` or more over the ridges that are straight in front of it.
fn rises_over(ahead: [Sample], ground: Terrain, from: Spot, peak: Peak, depth: Int) -> Bool {
  to_crown = distance_to_crown(from, peak)
  in_front = ahead.filter(sample => sample.distance < to_crown)
  rise = F64(peak.height - depth) - Eye(ground, from).height
  line = slope_of(rise, F64(from.distance_to(peak.spot)))
  first_hits(in_front, [line])[0] == in_front.size
}

pub fn summit_slope(ground: Terrain, from: Spot, peak: Peak) -> Slope {
  require from != peak.spot

  slope_of(F64(peak.height) - Eye(ground, from).height, F64(from.distance_to(peak.spot)))
}
