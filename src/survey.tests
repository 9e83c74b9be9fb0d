// A slow model of which peaks can be seen, for other tests to judge the game by. It follows lines
// of sight as the panorama does, and uses none of the game's own rules about peaks.
import ./angle { Bearing, degree }
import ./mountains { Mountains }
import ./peaks { PeakId, peak_count }
import ./sight { Eye }
import ./terrain { Point, Spot }

// The peak whose highest 60 m this ground is part of.
fn top_at(range: Mountains, point: Point) -> PeakId? {
  id = try range.peaks.find_min_by(peak => (peak.spot.point() - point).length())
  if range.ground.height_at(point) >= F64(range.peaks[id].height - 60) { id } else { none }
}

// The tops in one column of an endlessly fine panorama, from the bottom up.
pub fn painted_tops(range: Mountains, from: Spot, bearing: Bearing) -> List<PeakId> {
  samples = sight.profile(range.ground, Eye(range.ground, from), bearing)
  var hits = sight.first_hits(samples, samples.map(sample => sample.slope).sorted())
  hits.dedup()

  way = terrain.direction(bearing)
  hits.filter_map(hit => top_at(range, from.point() + way * samples[hit].distance))
}

// Whether a peak has to be called in sight, or hidden. It's none if only slivers of its top show.
pub fn is_in_sight(range: Mountains, from: Spot, id: PeakId) -> Bool? {
  if is_summit_over_the_ridges(range, from, id) { return true }

  // This looks a kilometer to either side of the summit, an eighth of a degree at a time.
  summit = range.peaks[id].spot
  reach = angle.from_radians(1_000.0 / F64(from.distance_to(summit))) * 8 / degree
  var in_a_row = 0, has_sliver = false
  for eighths in -reach..=reach {
    bearing = angle.turn(from.bearing_to(summit), eighths * degree / 8)
    in_a_row = if painted_tops(range, from, bearing).has(id) { in_a_row + 1 } else { 0 }
    if in_a_row == 5 { return true }
    if in_a_row > 0 { has_sliver = true }
  }

  if has_sliver { none } else { false }
}

// Ground within 750 m of the summit doesn't count as a ridge.
fn is_summit_over_the_ridges(range: Mountains, from: Spot, id: PeakId) -> Bool {
  peak = range.peaks[id]
  sight.profile(range.ground, Eye(range.ground, from), from.bearing_to(peak.spot))
    .filter(sample => sample.distance < F64(from.distance_to(peak.spot) - 750))
    .all(sample => sample.slope < sight.summit_slope(range.ground, from, peak))
}
