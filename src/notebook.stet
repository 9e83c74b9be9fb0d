// The summits that the player has put names to, and the angles between them.
import vectors { vec2 }
import ./angle { Bearing, degree }
import ./peaks { Peak, PeakId }
import ./terrain { Spot }

// A direction on the player's dial, whose 0 is wherever she faced at first. The notebook holds only
// these, so it can't give away where north is.
pub type Reading = Bearing

// She may be wrong about which peak it is.
pub data Sighting { peak: PeakId, reading: Reading }

pub type Notebook { pub readonly sightings: List<Sighting> = [] }
  // No peak is in two directions.
  claim every peak: PeakId { @sightings.count(sighting => sighting.peak == peak) <= 1 }

pub fn Notebook.new() -> Notebook { Notebook {} }

// Readings this close are taken to be of the same summit.
const same_summit = degree

// This replaces her earlier sighting of that peak, and any other name that she gave that summit.
pub fn Notebook.record(edit self, new: Sighting) {
  @sightings.retain(other => {
    other.peak != new.peak and angle.offset(other.reading, new.reading).abs() >= same_summit
  })

  @sightings.push(new)
}

pub fn Notebook.erase_nearest(edit self, reading: Reading) {
  nearest = @sightings.find_min_by(sighting => angle.offset(sighting.reading, reading).abs())
  if nearest is some(index) { @sightings.remove(index) }
}

// The turn to the right from one sighted peak to the next: as she measured it, and on the map.
pub data Gap { from: PeakId, to: PeakId, measured: Bearing, mapped: Bearing }

pub fn Gap.misfit(self) -> Int { angle.offset(@measured, @mapped) }

// The gaps all the way round the horizon, with the map's angles taken from `spot`.
pub fn Notebook.gaps(self, peaks: [Peak], spot: Spot) -> List<Gap> {
  if @sightings.size < 2 { return [] }

  in_order = @sightings.sorted_by(sighting => sighting.reading)
  List.filled_by(in_order.size, index => {
    (from, to) = (in_order[index], in_order[(index + 1) % in_order.size])
    Gap {
      from: from.peak,
      to: to.peak,
      measured: angle.clockwise(from.reading, to.reading),
      mapped: angle.clockwise(from.on_map(peaks, spot), to.on_map(peaks, spot)),
    }
  })
}

// Her sightings as the arms of a protractor that's laid on the map at `spot`, and turned to point
// as nearly as it can at their peaks.
pub fn Notebook.arms(self, peaks: [Peak], spot: Spot) -> List<Bearing> {
  var pull = vec2(0.0, 0.0)
  for sighting in @sightings {
    pull += terrain.direction(angle.clockwise(sighting.reading, sighting.on_map(peaks, spot)))
  }

  @sightings.map(sighting => angle.turn(sighting.reading, terrain.bearing_of(pull)))
}

fn Sighting.on_map(self, peaks: [Peak], from: Spot) -> Bearing {
  from.bearing_to(peaks[@peak].spot)
}
