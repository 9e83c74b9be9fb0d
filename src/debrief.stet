// Judges a guess, and the sightings that led to it.
import ./angle { Bearing, degree }
import ./mountains { Mountains }
import ./peaks { PeakId, peak_count }
import ./sight { Slope }
import ./terrain { Spot }

pub const max_points = 1_000

// A guess that's one step from the pass, even a diagonal one, counts as exact.
const exact_miss = 150
const scoring_span = 4_000

// Points fall fastest near the pass, so careful measuring pays.
pub fn points(miss: Size) -> Int {
  claim 0 <= result <= 1_000
  claim (result == 1_000) == (miss <= 150)

  closeness = scoring_span - (miss - exact_miss).clamp(0, scoring_span)
  max_points * closeness * closeness / (scoring_span * scoring_span)
}

pub proof fn closer_never_scores_less(near: Size, far: Size) {
  require near <= far

  claim points(near) >= points(far)
}

pub table remark(earned: Int) -> Str {
  1_000     => "Spot on!"
  800..=999 => "Within a shout."
  300..=799 => "Not far out."
  1..=299   => "The wrong ridge."
  else      => "Still lost."
}

// Where a mapped peak's summit stands in the view from some spot.
pub data Landmark { peak: PeakId, bearing: Bearing, slope: Slope }

// A summit has no place in the view from that very summit.
pub fn landmark_of(range: Mountains, from: Spot, id: PeakId) -> Landmark? {
  peak = range.peaks[id]
  if from == peak.spot { return none }

  slope = sight.summit_slope(range.ground, from, peak)
  Landmark { peak: id, bearing: from.bearing_to(peak.spot), slope }
}

pub fn landmarks(range: Mountains, from: Spot) -> List<Landmark> {
  List
    .filled_by(peak_count, id => id)
    .filter(id => not sight.is_hidden(range.ground, from, range.peaks[id]))
    .filter_map(id => landmark_of(range, from, id))
}

// The peaks whose tops show on this bearing, starting with the one that shows highest there.
pub fn tops_at(range: Mountains, from: Spot, aim: Bearing) -> List<Landmark> {
  var tops = List<(Slope, PeakId)>()
  for id, peak in range.peaks {
    if sight.top_slope(range.ground, from, peak, aim) is some(slope) { tops.push((slope, id)) }
  }

  tops.sorted().reversed().filter_map(((_, id)) => landmark_of(range, from, id))
}

// What she was really looking at. If it was the peak that she named, this has how far from its
// summit she aimed.
pub type Verdict = right(Int) | mistaken(PeakId) | unmapped

// She may miss a peak's top, so long as she aims this close to its summit.
const close_aim = 2 * degree

// Or even this close, if no other summit is closer.
const widest_aim = 6 * degree

// `tops` are the peaks whose tops show under the crosshair, from the highest down.
pub fn verdict(in_sight: [Landmark], tops: [Landmark], named: PeakId, aim: Bearing) -> Verdict {
  // A top under the crosshair is never denied, however far off its summit is.
  claim if tops.any(top => top.peak == named) { result is :right(_) }
  claim if not tops.is_empty() { result is not :unmapped }

  // Nor is a name right unless its top is there, or its summit is in sight and close enough.
  claim (result is :right(_))
    == (tops.any(top => top.peak == named)
      or any seen in in_sight { seen.peak == named and is_close_enough(seen, in_sight, aim) })

  // If she aims at one summit, she's never told that she was right to name a peak that's more than
  // 2° away, with none of its top under the crosshair.
  claim if in_sight.any(seen => seen.bearing == aim)
      and tops.all(top => top.peak != named)
      and in_sight.all(
        seen => seen.peak != named or are_over_two_degrees_apart(aim, seen.bearing)
      ) {
    result is not :right(_)
  }

  // A wrong name is never put down to the peak that she named.
  claim result != :mistaken(named)

  near_aim = in_sight.filter(landmark => landmark.angle_from(aim) <= widest_aim)
  nearest = near_aim.min_by(landmark => landmark.angle_from(aim))
  leeway = max(nearest?.angle_from(aim) else 0, close_aim)
  aimed_at = near_aim.filter(landmark => landmark.angle_from(aim) <= leeway)
  if (tops + aimed_at).first_where(landmark => landmark.peak == named) is some(meant) {
    return :right(meant.angle_from(aim))
  }

  if tops.first() is some(highest) { return :mistaken(highest.peak) }

  if nearest is some(other) { :mistaken(other.peak) } else { :unmapped }
}

// It's within 2°, or within 6° with no summit in sight that's nearer.
spec fn is_close_enough(summit: Landmark, in_sight: [Landmark], aim: Bearing) -> Bool {
  off = angle.offset(aim, summit.bearing).abs()
  off <= 2 * degree
    or (off <= 6 * degree
      and every other in in_sight { angle.offset(aim, other.bearing).abs() >= off })
}

spec fn are_over_two_degrees_apart(a: Bearing, b: Bearing) -> Bool {
  2 * degree < (a - b).abs() < 358 * degree
}

fn Landmark.angle_from(self, aim: Bearing) -> Int { angle.offset(aim, @bearing).abs() }
