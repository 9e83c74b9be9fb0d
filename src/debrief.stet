// Judges a guess, and the sightings that led to it.
import ./angle { Bearing, degree }
import ./peaks { PeakId }
import ./summits { Summit }

pub const max_points = 1_000

// A guess that's one step from the pass, even a diagonal one, counts as exact.
const exact_miss = 150
const scoring_span = 4_000

// Points fall fastest near the pass, so careful measuring pays.
pub fn points(miss: Size) -> Int {
  claim 0 <= result <= 1_000
  claim (result == 1_000) == (miss <= 150)

  closeness = scoring_span - (miss - exact_miss).clamp(0, scoring_span)
  max_points * closeness * closeness / (scoring_span * scoring_span)
}

pub proof fn closer_never_scores_less(near: Size, far: Size) {
  require near <= far

  claim points(near) >= points(far)
}

pub table remark(earned: Int) -> Str {
  1_000     => "Spot on!"
  800..=999 => "Within a shout."
  300..=799 => "Not far out."
  1..=299   => "The wrong ridge."
  else      => "Still lost."
}

// What she was really looking at. If it was the peak that she named, this has how far from its
// summit she aimed.
pub type Verdict = right(Int) | mistaken(PeakId) | unmapped

// She may miss a peak's top, so long as she aims this close to its summit.
const close_aim = 2 * degree

// Or even this close, if no other summit is closer.
const widest_aim = 6 * degree

// `tops` are the peaks whose tops show under the crosshair, from the highest down.
pub fn verdict(in_sight: [Summit], tops: [Summit], named: PeakId, aim: Bearing) -> Verdict {
  // With a top under the crosshair, she's never told that there's no mapped summit.
  claim if not tops.is_empty() { result is not :unmapped }

  // A name is right just when its top is there, or its summit is in sight and close enough.
  claim (result is :right(_))
    == (tops.any(top => top.peak == named)
      or any seen in in_sight { seen.peak == named and is_close_enough(seen, in_sight, aim) })

  // If she aims at one summit, she's never told that she was right to name a peak that's more than
  // 2° away, with none of its top under the crosshair.
  claim if in_sight.any(seen => seen.bearing == aim)
      and tops.all(top => top.peak != named)
      and in_sight.all(
        seen => seen.peak != named or are_over_two_degrees_apart(aim, seen.bearing)
      ) {
    result is not :right(_)
  }

  // A wrong name is never put down to the peak that she named.
  claim result != :mistaken(named)

  near_aim = in_sight.filter(summit => summit.angle_from(aim) <= widest_aim)
  nearest = near_aim.min_by(summit => summit.angle_from(aim))
  leeway = max(nearest?.angle_from(aim) else 0, close_aim)
  aimed_at = near_aim.filter(summit => summit.angle_from(aim) <= leeway)
  if (tops + aimed_at).first_where(summit => summit.peak == named) is some(meant) {
    return :right(meant.angle_from(aim))
  }

  if tops.first() is some(highest) { return :mistaken(highest.peak) }

  if nearest is some(other) { :mistaken(other.peak) } else { :unmapped }
}

// It's within 2°, or within 6° with no summit in sight that's nearer.
spec fn is_close_enough(summit: Summit, in_sight: [Summit], aim: Bearing) -> Bool {
  off = angle.offset(aim, summit.bearing).abs()
  off <= 2 * degree
    or (off <= 6 * degree
      and every other in in_sight { angle.offset(aim, other.bearing).abs() >= off })
}

spec fn are_over_two_degrees_apart(a: Bearing, b: Bearing) -> Bool {
  2 * degree < (a - b).abs() < 358 * degree
}
