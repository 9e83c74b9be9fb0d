import random

fn ramp() -> Terrain { Terrain(point => point.x + 2.0 * point.y) }

test "heights between the grid's points are blended, right up to the far corner" {
  ground = ramp()
  expect ground.height_at(vec2(0.0, 0.0)) == 0.0
  expect ground.height_at(vec2(1_010.0, 35.0)).is_near(1_080.0, 1e-6)
  expect ground.height_at(vec2(20_000.0, 20_000.0)) == 60_000.0
  expect ground.height_at(vec2(-500.0, 99_000.0)) == 40_000.0
}

test "a slope faces downhill" {
  normal = ramp().normal_at(center.point(), 50.0)
  expect normal.x < 0.0 and normal.y.is_near(2.0 * normal.x, 1e-9) and normal.z > 0.0
}

test "bearings run clockwise from north" {
  expect center.bearing_to(Spot { east: 10_000, north: 12_000 }) == 0
  expect center.bearing_to(Spot { east: 12_000, north: 10_000 }) == 90 * angle.degree
  expect center.bearing_to(Spot { east: 0, north: 0 }) == 225 * angle.degree
}

test "a direction has the bearing that it was made from" (bearing: Bearing) {
  expect bearing_of(direction(bearing)) == bearing
}

expect center.distance_to(Spot { east: 13_000, north: 6_000 }) == 5_000

test "a line's clearance is least over a crest, even one inside a cell" {
  ground = Terrain(point => if point == vec2(100.0, 100.0) { 80.0 } else { 0.0 })
  expect ground.clearance(vec3(0.0, 100.0, 70.0), vec3(400.0, 100.0, 70.0)) == -10.0
  expect ground.clearance(vec3(145.0, 105.0, 70.0), vec3(100.0, 150.0, 70.0)).is_near(50.0, 1e-9)
  expect ground.clearance(vec3(75.0, 100.0, 70.0), vec3(75.0, 100.0, 70.0)) == 30.0
}

test "over jagged ground, a line's clearance is what a walk in tiny steps finds" (seed: Int) {
  var rng = random.new(seed)
  ground = Terrain(_ => 100.0 * rng.float())
  from = vec3(rng.float(), rng.float(), rng.float()) * 400.0
  to = vec3(rng.float(), rng.float(), rng.float()) * 400.0

  var walked = F64.infinity()
  for step in 0..=20_000 {
    place = from.mix(to, F64(step) / 20_000.0)
    walked = min(walked, place.z - ground.height_at(place.xy()))
  }

  // Half a step changes the height over this ground by less than 5 cm.
  expect walked - 0.05 < ground.clearance(from, to) <= walked + 1e-9
}

test "no step over jagged ground is steeper than its steepest" (seed: Int) {
  var rng = random.new(seed)
  ground = Terrain(_ => 100.0 * rng.float())
  for _ in 0..10_000 {
    point = vec2(rng.float(), rng.float()) * F64(extent)
    step = direction(rng.below(angle.full_circle))
    expect ground.height_at(point + step) - ground.height_at(point) <= ground.steepest
  }
}

expect Terrain(point => 3.0 * point.x - 4.0 * point.y).steepest == 5.0
