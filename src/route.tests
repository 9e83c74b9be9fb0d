import ./peaks { Peak }
import ./terrain { center }

fn are_spread(degrees: [Int]) -> Bool {
  is_well_spread(degrees.map(d => angle.turn(0, d * degree)))
}

test are_spread {
  [0, 120, 240]       => true
  [240, 5, 120, 0]    => true
  [330, 30, 200]      => true
  [330, 29, 190]      => false
  [0, 90, 180]        => false
  [0, 10, 20, 30, 40] => false
  [0, 180]            => false
  [0, 0, 180]         => false
  []                  => false
}

test "a saddle is a pass, and a hilltop or a hillside isn't" {
  saddle = Terrain(p => 4_000.0 + 0.2 * (p.x - 10_000.0).abs() - 0.3 * (p.y - 10_000.0).abs())
  expect saddles(saddle).has(center)
  expect saddles(saddle).all(spot => spot.distance_to(center) <= 100)
  expect saddles(Terrain(p => 5_000.0 - 0.3 * (p - center.point()).length())).is_empty()
}

// Walks the straight line from the player's eye toward a point just under the summit, as far as the
// peak's own sides. It shares no code with the sight module.
fn is_line_clear(ground: Terrain, from: Spot, peak: Peak) -> Bool {
  start = ground.height_at(from.point()) + 10.0
  length = from.distance_to(peak.spot)
  for meters in 10..length - 750 by 5 {
    share = F64(meters) / F64(length)
    line = start + share * (F64(peak.height - 100) - start)
    if ground.height_at(from.point().mix(peak.spot.point(), share)) > line { return false }
  }

  true
}

test "from every pass, three peaks or more are in sight, and they surround the player" (seed: Int) {
  set_time_limit(120s)
  var rng = random.new(seed)
  route = Route(edit rng)
  for pass in route.passes {
    seen = route.range.peaks.filter(peak => is_line_clear(route.range.ground, pass, peak))
    ways = seen.map(peak => peak.spot.point() - pass.point())
    expect ways.size >= 3 and ways.all(way => ways.any(other => way.cross(other) > 0.0))
    expect route.range.ground.height_at(pass.point()) > terrain.cloud_top
    expect route.passes.count(other => other.distance_to(pass) < 1_500) == 1
  }
}

test "a seed keeps its five passes" {
  (seed, hundreds) = each(
    (6, [(48, 91), (35, 143), (53, 139), (84, 114), (53, 107)]),
    (7, [(122, 123), (88, 96), (136, 68), (118, 46), (109, 103)]),
    (19, [(111, 127), (80, 113), (122, 68), (62, 94), (101, 72)]),
    (62, [(133, 73), (119, 124), (91, 105), (145, 93), (113, 62)]),
  )
  var rng = random.new(seed)
  expect Route(edit rng).passes.map(pass => (pass.east / 100, pass.north / 100)) == hundreds
}
