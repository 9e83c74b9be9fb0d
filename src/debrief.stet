// Judges a guess, and the sightings that led to it.
import ./angle { Bearing, degree }
import ./mountains { Mountains }
import ./peaks { PeakId, peak_count }
import ./sight { Slope }
import ./terrain { Spot }

pub const max_points = 1_000

// A guess that's one step from the pass, even a diagonal one, counts as exact.
const exact_miss = 150
const scoring_span = 4_000

// Points fall fastest near the pass, so careful measuring pays.
pub fn points(miss: Size) -> Int {
  claim 0 <= result <= 1_000
  claim (result == 1_000) == (miss <= 150)

  closeness = scoring_span - (miss - exact_miss).clamp(0, scoring_span)
  max_points * closeness * closeness / (scoring_span * scoring_span)
}

pub proof fn closer_never_scores_less(near: Size, far: Size) {
  require near <= far

  claim points(near) >= points(far)
}

pub table remark(earned: Int) -> Str {
  1_000     => "Spot on!"
  800..=999 => "Within a shout."
  300..=799 => "Not far out."
  1..=299   => "The wrong ridge."
  else      => "Still lost."
}

// Where a mapped peak's summit stands in the view from some spot.
pub data Landmark { peak: PeakId, bearing: Bearing, slope: Slope }

pub fn landmarks(range: Mountains, from: Spot) -> List<Landmark> {
  var in_sight = List<Landmark>()
  for id in 0..peak_count {
    peak = range.peaks[id]
    if from != peak.spot and not sight.is_hidden(range.ground, from, peak) {
      slope = sight.summit_slope(range.ground, from, peak)
      in_sight.push(Landmark { peak: id, bearing: from.bearing_to(peak.spot), slope })
    }
  }

  in_sight
}

// What she was really looking at. If it was the peak that she named, this has how far off she
// aimed.
pub type Verdict = right(Int) | mistaken(PeakId) | unmapped

// The top of a table or a dome can be this wide on either side of its summit.
const widest_aim = 6 * degree

pub fn verdict(in_sight: [Landmark], named: PeakId, aim: Bearing) -> Verdict {
  near_aim = in_sight.filter(landmark => landmark.angle_from(aim) <= widest_aim)
  if near_aim.first_where(landmark => landmark.peak == named) is some(meant) {
    return :right(meant.angle_from(aim))
  }

  nearest = near_aim.min_by(landmark => landmark.angle_from(aim)) else return :unmapped
  :mistaken(nearest.peak)
}

fn Landmark.angle_from(self, aim: Bearing) -> Int { angle.offset(aim, @bearing).abs() }
