import random
import ./angle { degree }
import ./mountains
import ./survey
import ./terrain { center }

// It stands 1,000 m above the plain, 8 km north of the center.
const horn = Peak {
  name: "Far",
  shape: :horn,
  spot: Spot { east: 10_000, north: 18_000 },
  height: 5_000,
}

// A plain with the horn on it, and a wall a quarter of the way there.
fn behind_wall(wall_height: F64) -> Terrain {
  Terrain(point => {
    wall = if 12_000.0 <= point.y <= 12_100.0 { wall_height } else { 0.0 }
    max(4_000.0 + wall, 5_000.0 - (point - horn.spot.point()).length())
  })
}

type Visibility = hidden | tip | clear

fn visibility(ground: Terrain, from: Spot, peak: Peak) -> Visibility {
  if is_hidden(ground, from, peak) {
    expect not is_clear(ground, from, peak)
    return :hidden
  }

  if is_clear(ground, from, peak) { :clear } else { :tip }
}

test "a rising ridge hides a peak from the bottom up" {
  expect visibility(behind_wall(190.0), center, horn) == :clear
  expect visibility(behind_wall(210.0), center, horn) == :tip
  expect visibility(behind_wall(260.0), center, horn) == :hidden
}

test "a ridge at the player's back hides nothing ahead" {
  expect visibility(behind_wall(900.0), Spot { east: 10_000, north: 13_000 }, horn) == :clear
}

test "a peak's shape can't be told from on top of it" {
  expect visibility(behind_wall(0.0), horn.spot, horn) == :tip
}

test "half a degree of a table's top, through a notch in a wall, puts it in sight" {
  mesa = Peak { ..horn, shape: :mesa }

  // The notch is 50 m wide at its foot and 5.6 km away. The last is beside the table.
  (notch, shows) = each((9_700.0, true), (9_900.0, true), (10_250.0, true), (10_450.0, false))
  ground = Terrain(point => {
    is_wall = 15_500.0 <= point.y <= 15_600.0 and not (notch <= point.x <= notch + 50.0)
    side = 5_000.0 - mesa.shape.fall((point - mesa.spot.point()).length())
    if is_wall { 9_000.0 } else { max(4_000.0, side) }
  })

  expect visibility(ground, center, mesa) == if shows { :tip } else { :hidden }
}

test "the skyline is whatever stands highest in the view" {
  // The horn rises 990 m in 8 km, and the high wall 490 m in 2 km. Samples are 25 m apart.
  low = behind_wall(100.0)
  expect summit_slope(low, center, horn) == 123_750
  expect (skyline(low, center, 0) - 123_750).abs() < 1_700
  expect (skyline(behind_wall(500.0), center, 0) - 245_000).abs() < 3_200
  expect skyline(low, center, 180 * degree) == 0
}

test "a knife edge between two paces hides what's behind it" {
  // Its crest is 2 km away, and 290 m above the eye.
  ground = Terrain(point => {
    knife = if point.y == 12_000.0 { 300.0 } else { 0.0 }
    max(4_000.0 + knife, 5_100.0 - (point - horn.spot.point()).length())
  })

  expect skyline(ground, center, 0) == 145_000
  expect is_hidden(ground, center, Peak { ..horn, height: 5_100 })
}

test "there's only the horizon to see when looking off the map" {
  expect skyline(behind_wall(0.0), Spot { east: 0, north: 0 }, 225 * degree) == 0
}

test "a profile reaches from one corner of the map to the other" {
  ground = behind_wall(0.0)
  samples = profile(ground, Eye(ground, Spot { east: 0, north: 0 }), 45 * degree)
  expect samples.last() is some(last) and 28_259.0 < last.distance < 28_285.0
}

test "a limit ends a profile with the first pace that reaches it, and changes nothing before" {
  ground = behind_wall(500.0)
  eye = Eye(ground, center)
  limit = each(Limit { distance: 3_000.0 }, Limit { slope: 100_000 })
  last = paces(ground, eye, 0)
      .first_where(pace => pace.distance > limit.distance or pace.slope >= limit.slope)
    else panic("the limit isn't reached")
  expect profile(ground, eye, 0, limit)
    == profile(ground, eye, 0).filter(sample => sample.distance <= last.distance)
}

test "a line that grazes two ridges shows the nearer" {
  samples = [10, 30, 20, 30, 50].map(slope => Sample { distance: 1.0, slope })
  expect first_hits(samples, [0, 20, 30, 31, 51]) == [0, 1, 1, 4, 5]
}

test "from any spot, the view's samples are those of a plain walk" (seed: Int, from: Spot) {
  var rng = random.new(seed)
  ground = mountains.invent(edit rng).ground
  for _ in 0..20 {
    bearing = rng.below(angle.full_circle)
    marks = survey.walk(ground, from, bearing)
    expect profile(ground, Eye(ground, from), bearing)
      == marks.map(mark => Sample { distance: mark.distance, slope: mark.slope })
  }
}

// This knows nothing of where the samples are. A slope is rounded, so it may be out by one.
test "no line of sight passes through the ground, on a walk in half-meter steps" (seed: Int) {
  set_time_limit(120s)
  var rng = random.new(seed)
  range = mountains.invent(edit rng)
  for peak in range.peaks {
    // Half of the lines graze a summit, since those have the sharpest crests.
    from = Spot { east: 100 * rng.between(0, 200), north: 100 * rng.between(0, 200) }
    aside = rng.between(-degree, degree) * if rng.chance(0.5) { 1 } else { 180 }
    bearing = angle.turn(from.bearing_to(peak.spot), aside)
    samples = profile(range.ground, Eye(range.ground, from), bearing)

    // The map's very edge is too low to matter.
    seen = survey.uncovered_finely(range.ground, from, bearing)
      .filter(mark => range.ground.height_at(mark.point) > 3_100.0)
    for index, hit in first_hits(samples, seen.map(mark => mark.slope - 1)) {
      expect samples.get(hit) is some(shown) and shown.distance < seen[index].distance + 25.001
    }

    expect skyline(range.ground, from, bearing) >= (seen.last()?.slope else 0) - 1
  }
}

test "over jagged ground, nothing on that walk stands over the skyline" (seed: Int) {
  set_time_limit(120s)
  var rng = random.new(seed)

  // It's rough enough for the highest ground to be inside a cell, and not only on a crease.
  ground = Terrain(point => {
    4_000.0 + if (point - center.point()).length() < 3_000.0 { 200.0 * rng.float() } else { 0.0 }
  })

  for _ in 0..8 {
    bearing = rng.below(angle.full_circle)
    walked = survey.uncovered_finely(ground, center, bearing).last() else panic("there's no ground")
    expect skyline(ground, center, bearing) >= walked.slope - 1
  }
}
