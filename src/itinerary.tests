import ./peaks { Peak }
import ./terrain { Point, center }

fn are_spread(degrees: [Int]) -> Bool {
  is_well_spread(degrees.map(d => angle.turn(0, d * degree)))
}

test are_spread {
  [0, 120, 240]       => true
  [240, 5, 120, 0]    => true
  [330, 30, 200]      => true
  [330, 29, 190]      => false
  [0, 90, 180]        => false
  [0, 10, 20, 30, 40] => false
  [0, 180]            => false
  [0, 0, 180]         => false
  []                  => false
}

test "a saddle is a pass, and a hilltop or a hillside isn't" {
  saddle = Terrain(p => 4_000.0 + 0.2 * (p.x - 10_000.0).abs() - 0.3 * (p.y - 10_000.0).abs())
  expect saddles(saddle).has(center)
  expect saddles(saddle).all(spot => spot.distance_to(center) <= 100)
  expect saddles(Terrain(p => 5_000.0 - 0.3 * (p - center.point()).length())).is_empty()
}

// Walks the straight line from the player's eye toward a point 200 m under the summit, less the
// 10 cm that NOTES.md allows, as far as the peak's own sides. It uses nothing from sight.stet.
fn shows_top_200(ground: Terrain, from: Spot, peak: Peak) -> Bool {
  start = ground.height_at(from.point()) + 10.0
  length = (peak.spot.point() - from.point()).length()
  var meters = 0.0
  while meters <= length - 750.0 {
    share = meters / length
    line = start + share * (F64(peak.height) - 199.9 - start)
    if ground.height_at(from.point().mix(peak.spot.point(), share)) > line { return false }
    meters += 1.0
  }

  length > 750.0
}

// In degrees, clockwise.
fn turn_between(from: Point, to: Point) -> F64 {
  (to.cross(from).atan2(to.dot(from)).to_degrees() + 360.0) % 360.0
}

fn check_start(range: Mountains, pass: Spot) {
  seen = range.peaks.filter(peak => shows_top_200(range.ground, pass, peak))
  ways = seen.map(peak => peak.spot.point() - pass.point())

  // The game's bearings are whole seconds of arc.
  second = 1.0 / 3_600.0
  expect ways.any(a => ways.any(b => ways.any(c => {
    turns = [turn_between(a, b), turn_between(b, c), turn_between(c, a)]
    turns.all(turn => 60.0 - second <= turn <= 170.0 + second)
  })))

  expect ways.all(way => ways.any(other => way.cross(other) > 0.0))
  expect range.ground.height_at(pass.point()) > terrain.cloud_top
}

fn check_passes(planned: Itinerary) {
  for pass in planned.passes {
    check_start(planned.range, pass)
    expect planned.passes.count(other => other.distance_to(pass) < 1_500) == 1
  }
}

fn from_seed(seed: Int) -> Itinerary {
  var rng = random.new(seed)
  Itinerary(edit rng)
}

test "every pass shows the top 200 m of three peaks, each 60° to 170° round from the last" (
  seed: Int,
) {
  set_time_limit(120s)
  check_passes(from_seed(seed))
}

test "a sharp crest between two of the view's samples can't spoil a pass" {
  check_passes(from_seed(each(44, 141)))
}

test "a seed keeps its five passes" {
  (seed, hundreds) = each(
    (6, [(48, 91), (35, 143), (53, 139), (84, 114), (53, 107)]),
    (7, [(122, 123), (88, 96), (136, 68), (118, 46), (109, 103)]),
    (19, [(111, 127), (80, 113), (122, 68), (62, 94), (101, 72)]),
    (62, [(133, 73), (119, 124), (91, 105), (145, 93), (113, 62)]),
  )
  expect from_seed(seed).passes.map(pass => (pass.east / 100, pass.north / 100)) == hundreds
}

test "a search that runs out of tries ends on the spare range, whose passes are as good" {
  // Seed 62's first range has too few passes.
  var rng = random.new(62)
  planned = Itinerary(edit rng, tries: each(0, 1))
  check_passes(planned)
  expect planned == from_seed(6)
}
