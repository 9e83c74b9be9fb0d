// The ground: one square grid of heights, which both the skyline and the map are drawn from.
// All lengths are in meters.
import vectors { Vec2, Vec3, vec2, vec3 }
import ./angle { Bearing }

pub const extent = 20_000
pub const cloud_top = 3_400.0

const grid_step = 50
const cells = extent / grid_step

// Any place at all, with x to the east and y to the north of the map's south-west corner.
pub type Point = Vec2<F64>

// Peaks, passes and guesses are all multiples of this, so a guess can be exactly right.
pub const spot_step = 100

pub type Coordinate = Int where 0 <= it <= extent

// A place on the map.
pub data Spot { east: Coordinate, north: Coordinate }

pub const center = Spot { east: extent / 2, north: extent / 2 }

pub fn Spot.point(self) -> Point { vec2(F64(@east), F64(@north)) }

pub fn Spot.distance_to(self, other: Spot) -> Size {
  (east, north) = (other.east - @east, other.north - @north)
  (east * east + north * north).isqrt()
}

pub fn Spot.bearing_to(self, other: Spot) -> Bearing { bearing_of(other.point() - @point()) }

pub fn bearing_of(way: Point) -> Bearing { angle.turn(0, angle.from_radians(way.x.atan2(way.y))) }

// One meter along this bearing.
pub fn direction(bearing: Bearing) -> Point {
  radians = angle.to_radians(bearing)
  vec2(radians.sin(), radians.cos())
}

pub fn is_on_map(point: Point) -> Bool {
  0.0 <= point.x <= F64(extent) and 0.0 <= point.y <= F64(extent)
}

pub type Terrain { heights: List<F64> } where heights.size == (cells + 1) * (cells + 1)

pub fn Terrain.new(height_at: fn(Point) -> F64) -> Terrain {
  heights = List.filled_by((cells + 1) * (cells + 1), index => {
    height_at(vec2(F64(index % (cells + 1)), F64(index / (cells + 1))) * F64(grid_step))
  })

  Terrain { heights }
}

// Blends the four nearest heights of the grid. Beyond the map, the ground stays level with its
// edge.
pub fn Terrain.height_at(self, point: Point) -> F64 {
  (column, across) = cell_at(point.x)
  (row, up) = cell_at(point.y)
  south = row * (cells + 1) + column
  north = south + cells + 1
  south_height = @heights[south] + (@heights[south + 1] - @heights[south]) * across
  north_height = @heights[north] + (@heights[north + 1] - @heights[north]) * across
  south_height + (north_height - south_height) * up
}

// The cell that a coordinate is in, and how far through that cell it is.
fn cell_at(coordinate: F64) -> (Int, F64) {
  position = (coordinate / F64(grid_step)).clamp(0.0, F64(cells))
  cell = position.to_int_clamped(0, cells - 1)
  (cell, position - F64(cell))
}

// The least height of a straight line over the ground, which is negative if it goes through it.
// This takes no steps along the line, so it can't step over a sharp crest. z is up.
pub fn Terrain.clearance(self, from: Vec3<F64>, to: Vec3<F64>) -> F64 {
  cuts = (grid_crossings(from.x, to.x) + grid_crossings(from.y, to.y) + [1.0]).sorted()
  var least = F64.infinity(), start = from
  for cut in cuts {
    // Within one cell, the ground under a straight line is a parabola.
    end = from.mix(to, cut)
    lowest = lowest_of_parabola(@altitude(start), @altitude(start.mix(end, 0.5)), @altitude(end))
    least = min(least, lowest)
    start = end
  }

  least
}

fn Terrain.altitude(self, place: Vec3<F64>) -> F64 { place.z - @height_at(place.xy()) }

// The shares of the way from one coordinate to another at which it crosses a line of the grid.
fn grid_crossings(from: F64, to: F64) -> List<F64> {
  List
    .filled_by(cells + 1, line => F64(line * grid_step))
    .filter(line => min(from, to) < line < max(from, to))
    .map(line => (line - from) / (to - from))
}

// The least value of the stretch of a parabola that has these values at its ends and halfway.
fn lowest_of_parabola(start: F64, middle: F64, end: F64) -> F64 {
  bend = 2.0 * (start + end) - 4.0 * middle
  fall = start - end + bend
  if 0.0 < fall < 2.0 * bend { start - fall * fall / (4.0 * bend) } else { min(start, end) }
}

// Which way the ground faces, ignoring bumps that are smaller than `reach`. z is up.
pub fn Terrain.normal_at(self, point: Point, reach: F64) -> Vec3<F64> {
  (east, north) = (vec2(reach, 0.0), vec2(0.0, reach))
  fall_east = @height_at(point - east) - @height_at(point + east)
  fall_north = @height_at(point - north) - @height_at(point + north)
  vec3(fall_east, fall_north, 2.0 * reach).normalize_or_zero()
}
