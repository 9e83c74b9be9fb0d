// Which mapped summits can be seen from a spot, and where they stand in the view.
import ./angle { Bearing }
import ./mountains { Mountains }
import ./peaks { PeakId, peak_count }
import ./sight { Slope }
import ./terrain { Spot }

// Where a mapped peak's summit stands in the view from some spot.
pub data Summit { peak: PeakId, bearing: Bearing, slope: Slope }

pub fn Summit.angle_from(self, aim: Bearing) -> Int { angle.offset(aim, @bearing).abs() }

// A summit has no place in the view from that very summit.
pub fn summit_of(range: Mountains, from: Spot, id: PeakId) -> Summit? {
  peak = range.peaks[id]
  if from == peak.spot { return none }

  slope = sight.summit_slope(range.ground, from, peak)
  Summit { peak: id, bearing: from.bearing_to(peak.spot), slope }
}

// The summit of each peak that isn't hidden, even if it's another part of the top that shows.
pub fn in_sight_from(range: Mountains, from: Spot) -> List<Summit> {
  List
    .filled_by(peak_count, id => id)
    .filter(id => not sight.is_hidden(range.ground, from, range.peaks[id]))
    .filter_map(id => summit_of(range, from, id))
}

// The peaks whose tops show on this bearing, starting with the one that shows highest there.
pub fn tops_at(range: Mountains, from: Spot, aim: Bearing) -> List<Summit> {
  var tops = List<(Slope, PeakId)>()
  for id, peak in range.peaks {
    if sight.top_slope(range.ground, from, peak, aim) is some(slope) { tops.push((slope, id)) }
  }

  tops.sorted().reversed().filter_map(((_, id)) => summit_of(range, from, id))
}
