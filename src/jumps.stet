// Chooses the stop that a jump turns to.
import ./angle { Bearing, full_circle }

pub type Side = left | right

// How far she has to turn to this side to face a stop.
pub fn Side.turn(self, from: Bearing, stop: Bearing) -> Bearing {
  claim (from + if self is :right { result } else { -result }).floor_mod(full_circle) == stop

  match self {
    :left => angle.clockwise(stop, from)
    :right => angle.clockwise(from, stop)
  }
}

// The first stop that she comes to, apart from one that she faces already.
pub fn next_stop(stops: [Bearing], from: Bearing, side: Side) -> Bearing? {
  claim (result is none) == every stop in stops { stop == from }
  claim if result is some(next) { next != from and stops.has(next) }

  // No stop is skipped on the way.
  claim if result is some(next) {
    every stop in stops {
      stop == from or side.turn(from, next) <= side.turn(from, stop)
    }
  }

  stops.filter(stop => stop != from).min_by(stop => side.turn(from, stop))
}
