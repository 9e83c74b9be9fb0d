// The ground: one square grid of heights, which both the skyline and the map are drawn from.
// All lengths are in meters.
import vectors { Vec2, Vec3, vec2, vec3 }
import ./angle { Bearing }

pub const extent = 20_000
pub const cloud_top = 3_400.0

const grid_step = 50
const cells = extent / grid_step

// Any place at all, with x to the east and y to the north of the map's south-west corner.
pub type Point = Vec2<F64>

// Peaks, passes and guesses are all multiples of this, so a guess can be exactly right.
pub const spot_step = 100

pub type Coordinate = Int where 0 <= it <= extent

// A place on the map.
pub data Spot { east: Coordinate, north: Coordinate }

pub const center = Spot { east: extent / 2, north: extent / 2 }

pub fn Spot.point(self) -> Point { vec2(F64(@east), F64(@north)) }

pub fn Spot.distance_to(self, other: Spot) -> Size {
  (east, north) = (other.east - @east, other.north - @north)
  (east * east + north * north).isqrt()
}

pub fn Spot.bearing_to(self, other: Spot) -> Bearing { bearing_of(other.point() - @point()) }

pub fn bearing_of(way: Point) -> Bearing { angle.turn(0, angle.from_radians(way.x.atan2(way.y))) }

// One meter along this bearing.
pub fn direction(bearing: Bearing) -> Point {
  radians = angle.to_radians(bearing)
  vec2(radians.sin(), radians.cos())
}

pub fn is_on_map(point: Point) -> Bool {
  0.0 <= point.x <= F64(extent) and 0.0 <= point.y <= F64(extent)
}

pub type Terrain {
  heights: List<F64>,
  // Nowhere does the ground rise by more than this in a meter, in any direction.
  pub readonly steepest: F64,
} where heights.size == (cells + 1) * (cells + 1)

pub fn Terrain.new(height_at: fn(Point) -> F64) -> Terrain {
  heights = List.filled_by((cells + 1) * (cells + 1), index => height_at(corner(index)))

  Terrain { heights, steepest: steepest_of(heights) }
}

// A cell is steepest at a corner, where it rises as the two sides that meet there do.
fn steepest_of(heights: [F64]) -> F64 {
  var most = 0.0
  for row in 0..cells {
    for south in row * (cells + 1)..row * (cells + 1) + cells {
      north = south + cells + 1
      east = max(
        (heights[south + 1] - heights[south]).abs(),
        (heights[north + 1] - heights[north]).abs(),
      )
      up = max(
        (heights[north] - heights[south]).abs(),
        (heights[north + 1] - heights[south + 1]).abs(),
      )
      most = max(most, east * east + up * up)
    }
  }

  most.sqrt() / F64(grid_step)
}

// Blends the four nearest heights of the grid. Beyond the map, the ground stays level with its
// edge.
pub fn Terrain.height_at(self, point: Point) -> F64 {
  (column, across) = cell_at(point.x)
  (row, up) = cell_at(point.y)
  south = row * (cells + 1) + column
  north = south + cells + 1
  south_height = @heights[south] + (@heights[south + 1] - @heights[south]) * across
  north_height = @heights[north] + (@heights[north + 1] - @heights[north]) * across
  south_height + (north_height - south_height) * up
}

// Visits each corner of the grid that's above this level, with its height.
pub fn Terrain.each_corner_above(self, level: F64, visit: fn(Point, F64)) {
  for index, height in @heights {
    if height > level { visit(corner(index), height) }
  }
}

fn corner(index: Size) -> Point {
  vec2(F64(index % (cells + 1)), F64(index / (cells + 1))) * F64(grid_step)
}

// The cell that a coordinate is in, and how far through that cell it is.
fn cell_at(coordinate: F64) -> (Int, F64) {
  position = (coordinate / F64(grid_step)).clamp(0.0, F64(cells))
  cell = position.to_int_clamped(0, cells - 1)
  (cell, position - F64(cell))
}

// The least height of a straight line over the ground, which is negative if it goes through it.
// This takes no steps along the line, so it can't step over a sharp crest. z is up.
pub fn Terrain.clearance(self, from: Vec3<F64>, to: Vec3<F64>) -> F64 {
  cuts = (grid_crossings(from.x, to.x) + grid_crossings(from.y, to.y) + [1.0]).sorted()
  var least = F64.infinity(), start = from
  for cut in cuts {
    // Within one cell, the ground under a straight line is a parabola.
    end = from.mix(to, cut)
    lowest = lowest_of_parabola(@altitude(start), @altitude(start.mix(end, 0.5)), @altitude(end))
    least = min(least, lowest)
    start = end
  }

  least
}

fn Terrain.altitude(self, place: Vec3<F64>) -> F64 { place.z - @height_at(place.xy()) }

// The shares of the way from one coordinate to another at which it crosses a line of the grid.
fn grid_crossings(from: F64, to: F64) -> List<F64> {
  List
    .filled_by(cells + 1, line => F64(line * grid_step))
    .filter(line => min(from, to) < line < max(from, to))
    .map(line => (line - from) / (to - from))
}

// The least value of the stretch of a parabola that has these values at its ends and halfway.
fn lowest_of_parabola(start: F64, middle: F64, end: F64) -> F64 {
  bend = 2.0 * (start + end) - 4.0 * middle
  fall = start - end + bend
  if 0.0 < fall < 2.0 * bend { start - fall * fall / (4.0 * bend) } else { min(start, end) }
}

// Visits each distance along `way` at which the ground may stand higher in the view than it does
// just before and just after, from `near` to `far`. That's where the line crosses a crease of the
// grid, or where a cell bulges. z is up.
pub fn Terrain.each_possible_crest(
  self,
  eye: Vec3<F64>,
  way: Point,
  near: F64,
  far: F64,
  visit: fn(F64),
) {
  // So the line crosses at most one crease each way.
  require far - near < F64(grid_step)

  (across, up) = (next_crease(eye.x, way.x, near), next_crease(eye.y, way.y, near))
  var start = near
  for crease in [min(across, up), max(across, up), far] {
    end = min(crease, far)
    if @bulge(eye, way, 0.5 * (start + end)) is some(top) and start < top < end { visit(top) }
    if end == far { return }

    visit(end)
    start = end
  }
}

// The distance at which a coordinate next reaches a line of the grid, if it changes at this rate.
fn next_crease(origin: F64, rate: F64, after: F64) -> F64 {
  if rate == 0.0 { return F64.infinity() }

  position = (origin + rate * after) / F64(grid_step)
  line = if rate > 0.0 { position.floor() + 1.0 } else { position.ceil() - 1.0 }
  (line * F64(grid_step) - origin) / rate
}

// The distance at which a line of sight would graze the cell that's `distance` away, if that cell's
// surface went on for ever. Its rise from the eye is a·d² + b·d + c, so its slope in the view is
// a·d + b + c/d. If a and c are negative, that's greatest where d² = c/a.
fn Terrain.bulge(self, eye: Vec3<F64>, way: Point, distance: F64) -> F64? {
  (column, _) = cell_at(eye.x + way.x * distance)
  (row, _) = cell_at(eye.y + way.y * distance)
  south = row * (cells + 1) + column
  north = south + cells + 1
  (to_east, to_north) = (@heights[south + 1] - @heights[south], @heights[north] - @heights[south])
  twist = @heights[north + 1] - @heights[north] - to_east
  (x, y) = (eye.x / F64(grid_step) - F64(column), eye.y / F64(grid_step) - F64(row))
  a = twist * way.x * way.y / F64(grid_step * grid_step)
  c = @heights[south] + to_east * x + to_north * y + twist * x * y - eye.z
  if a < 0.0 and c < 0.0 { (c / a).sqrt() } else { none }
}

// Which way the ground faces, ignoring bumps that are smaller than `reach`. z is up.
pub fn Terrain.normal_at(self, point: Point, reach: F64) -> Vec3<F64> {
  (east, north) = (vec2(reach, 0.0), vec2(0.0, reach))
  fall_east = @height_at(point - east) - @height_at(point + east)
  fall_north = @height_at(point - north) - @height_at(point + north)
  vec3(fall_east, fall_north, 2.0 * reach).normalize_or_zero()
}
