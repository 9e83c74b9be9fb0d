// A slow model of what can be seen, for other tests to judge the game by. It follows lines of sight
// as the panorama does, and must use nothing from sight.stet, or one slip would change both.
import vectors { vec2 }
import ./angle { Bearing, degree }
import ./mountains { Mountains }
import ./peaks { PeakId }
import ./terrain { Point, Spot, Terrain }

// A piece of ground. Its slope from the eye is in millimeters for each kilometer.
pub data Mark { point: Point, distance: F64, slope: Int }

pub fn eye_level(ground: Terrain, from: Spot) -> F64 { ground.height_at(from.point()) + 10.0 }

// A straight line out from the player's feet.
data Ray { start: Point, way: Point, eye: F64 }

fn Ray.new(ground: Terrain, from: Spot, bearing: Bearing) -> Ray {
  radians = (F64(bearing) / 3_600.0).to_radians()
  start = vec2(F64(from.east), F64(from.north))
  Ray { start, way: vec2(radians.sin(), radians.cos()), eye: eye_level(ground, from) }
}

// It's none beyond the map.
fn Ray.mark(self, ground: Terrain, distance: F64) -> Mark? {
  point = vec2(@start.x + @way.x * distance, @start.y + @way.y * distance)
  if min(point.x, point.y) < 0.0 or max(point.x, point.y) > 20_000.0 { return none }

  Mark { point, distance, slope: slope(ground.height_at(point) - @eye, distance) }
}

// Every distance at which the ray crosses a line of the 50 m grid, and then some beyond the map.
fn Ray.creases(self) -> List<F64> {
  var found = List<F64>()
  for (start, rate) in [(@start.x, @way.x), (@start.y, @way.y)] {
    for line in 0..=400 {
      distance = (50.0 * F64(line) - start) / rate
      if 0.0 < distance < 30_000.0 { found.push(distance) }
    }
  }

  found.sorted()
}

// Where a line of sight just grazes the curve of the cell that lies between two creases.
fn Ray.graze(self, ground: Terrain, enters: F64, leaves: F64) -> F64? {
  middle = @start + @way * (0.5 * (enters + leaves))
  (column, row) = ((middle.x / 50.0).floor(), (middle.y / 50.0).floor())
  corner = vec2(column, row) * 50.0
  south_west = ground.height_at(corner)
  south_east = ground.height_at(corner + vec2(50.0, 0.0))
  north_west = ground.height_at(corner + vec2(0.0, 50.0))
  north_east = ground.height_at(corner + vec2(50.0, 50.0))

  twist = north_east - north_west - (south_east - south_west)
  (x, y) = (@start.x / 50.0 - column, @start.y / 50.0 - row)
  underfoot =
    south_west + (south_east - south_west) * x + (north_west - south_west) * y + twist * x * y
  distance = ((underfoot - @eye) / (twist * @way.x * @way.y / 2_500.0)).sqrt()
  if enters < distance < leaves { distance } else { none }
}

// The ground at each crease and each graze, nearest first.
fn Ray.turning_points(self, ground: Terrain) -> List<Mark> {
  var marks = List<Mark>(), enters = 0.0
  for leaves in @creases() {
    if @graze(ground, enters, leaves) is some(distance) and @mark(ground, distance) is some(mark) {
      marks.push(mark)
    }

    marks.push(@mark(ground, leaves) else break)
    enters = leaves
  }

  marks
}

// The walk begins 10 m out. Each step is a 25th of the way so far, and 25 m at most. It also stops
// at the highest ground in the view within a step, if that's over the step's end and all before.
pub fn walk(ground: Terrain, from: Spot, bearing: Bearing) -> List<Mark> {
  ray = Ray(ground, from, bearing)
  turns = ray.turning_points(ground).filter(turn => turn.distance > 10.0)
  var marks = List<Mark>(), distance = 10.0, passed = 0, highest = Int.min_value()
  while ray.mark(ground, distance) is some(mark) {
    first = passed
    while passed < turns.size and turns[passed].distance < distance { passed += 1 }

    highest = max(highest, mark.slope)
    if turns[first..passed].min_by(turn => -turn.slope) is some(crest) and crest.slope > highest {
      marks.push(crest)
      highest = crest.slope
    }

    marks.push(mark)
    distance += if distance < 625.0 { distance / 25.0 } else { 25.0 }
  }

  marks
}

pub fn slope(rise: F64, distance: F64) -> Int {
  (1e6 * rise / distance).to_int() else panic("a line of sight is vertical")
}

// The ground in one column of an endlessly fine panorama, from the bottom up.
pub fn uncovered(ground: Terrain, from: Spot, bearing: Bearing) -> List<Mark> {
  higher_than_all_before(walk(ground, from, bearing))
}

// The same, by brute force, in steps of half a meter.
pub fn uncovered_finely(ground: Terrain, from: Spot, bearing: Bearing) -> List<Mark> {
  ray = Ray(ground, from, bearing)
  var marks = List<Mark>()
  while ray.mark(ground, 0.5 * F64(marks.size + 1)) is some(mark) { marks.push(mark) }
  higher_than_all_before(marks)
}

fn higher_than_all_before(marks: [Mark]) -> List<Mark> {
  var seen = List<Mark>()
  for mark in marks {
    if seen.is_empty() or mark.slope > seen[seen.size - 1].slope { seen.push(mark) }
  }

  seen
}

// The slope of the highest ground on this bearing, or of the horizon if that's higher.
pub fn skyline(ground: Terrain, from: Spot, bearing: Bearing) -> Int {
  max(uncovered(ground, from, bearing).last()?.slope else 0, 0)
}

// The peak whose highest 60 m this ground is part of.
fn top_at(range: Mountains, point: Point) -> PeakId? {
  id = try range.peaks.find_min_by(peak => (peak.spot.point() - point).length())
  if range.ground.height_at(point) >= F64(range.peaks[id].height - 60) { id } else { none }
}

// The tops in that column.
pub fn painted_tops(range: Mountains, from: Spot, bearing: Bearing) -> List<PeakId> {
  uncovered(range.ground, from, bearing).filter_map(mark => top_at(range, mark.point))
}

// Whether a peak has to be called in sight, or hidden. It's none if only slivers of its top show.
pub fn is_in_sight(range: Mountains, from: Spot, id: PeakId) -> Bool? {
  if is_summit_over_the_ridges(range, from, id) { return true }

  // This looks a kilometer to either side of the summit, an eighth of a degree at a time.
  summit = range.peaks[id].spot
  reach = angle.from_radians(1_000.0 / F64(from.distance_to(summit))) * 8 / degree
  var in_a_row = 0, has_sliver = false
  for eighths in -reach..=reach {
    bearing = angle.turn(from.bearing_to(summit), eighths * degree / 8)
    in_a_row = if painted_tops(range, from, bearing).has(id) { in_a_row + 1 } else { 0 }
    if in_a_row == 5 { return true }
    if in_a_row > 0 { has_sliver = true }
  }

  if has_sliver { none } else { false }
}

// Ground within 750 m of the summit doesn't count as a ridge.
pub fn is_summit_over_the_ridges(range: Mountains, from: Spot, id: PeakId) -> Bool {
  peak = range.peaks[id]
  distance = F64(from.distance_to(peak.spot))
  rise = F64(peak.height) - eye_level(range.ground, from)
  walk(range.ground, from, from.bearing_to(peak.spot))
    .filter(mark => mark.distance < distance - 750.0)
    .all(mark => mark.slope < slope(rise, distance))
}
