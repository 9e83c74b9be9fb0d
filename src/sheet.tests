import random
import vectors { vec2 }
import ./angle { degree }
import ./hiker
import ./mountains
import ./survey
import ./trek { Trek }

fn any_subject(trek: Trek, edit rng: random.Rng) -> Subject {
  Subject {
    scene: trek.scene,
    dial_zero: trek.bearing_of(0),
    columns: rng.between(40, 200),
    rows: rng.between(3, 24),
  }
}

test "each column shows the view's skyline, on a reading of its own" (seed: Int) {
  set_time_limit(120s)
  var rng = hiker.dice(seed)
  trek = hiker.at_a_quick_pass(edit rng)
  (ground, subject) = (trek.range().ground, any_subject(trek, edit rng))
  Sheet { scale, picture, skyline, .. } = Sheet(ground, subject)
  for x, bearing in column_bearings(ground, subject, trek.scene.spot) {
    expect trek.reading_of(bearing) * picture.width / (360 * degree) == x

    slope = survey.skyline(ground, trek.scene.spot, bearing)
    expect scale.slope_at(skyline[x]) <= slope < scale.slope_at(skyline[x] - 1)
    expect slope == 0 or picture.at(x, skyline[x]).is_inked
    for y in 0..skyline[x] { expect not picture.at(x, y).is_inked }
  }
}

test "the skyline reaches the height of every mapped summit, to within a pixel" (seed: Int) {
  set_time_limit(120s)
  var rng = hiker.dice(seed)
  trek = hiker.at_any_pass(seed, edit rng)
  (range, pass) = (trek.range(), trek.scene.spot)
  sheet = Sheet(range.ground, any_subject(trek, edit rng))
  for peak in range.peaks {
    rise = F64(peak.height) - survey.eye_level(range.ground, pass)
    slope = survey.slope(rise, (peak.spot.point() - pass.point()).length())
    x = trek.reading_of(pass.bearing_to(peak.spot)) * sheet.picture.width / (360 * degree)

    // A bearing is in whole seconds of arc, and half of one is this far down a needle's side.
    expect sheet.scale.slope_at(sheet.skyline[x] - 1) > slope - 15
  }
}

const from_the_center = Subject {
  scene: Scene { spot: terrain.center, weather: :clear, sun: 0 },
  dial_zero: 0,
  columns: 20,
  rows: 9,
}

test "a nameless spike that's far thinner than a column is drawn whole, wherever the 0 is" {
  ground = Terrain(point => if point == vec2(16_050.0, 17_300.0) { 5_000.0 } else { 4_000.0 })
  sheet = Sheet(ground, Subject { ..from_the_center, dial_zero: each(0..9) * degree })
  x = sheet.skyline.find(3) else panic("the spike is lost")
  expect sheet.skyline.count(y => y == 14) == 39
  for y in 3..14 { expect sheet.picture.at(x, y).is_inked }
}

test "turning the mountains and the dial together changes no part of the skyline" (seed: Int) {
  var rng = random.new(seed)
  ground = mountains.invent(edit rng).ground
  subject = Subject { ..from_the_center, dial_zero: rng.below(full_circle) }

  // This is a quarter turn clockwise about the map's center, where she stands.
  turned = Terrain(point => ground.height_at(vec2(20_000.0 - point.y, point.x)))
  turned_subject = Subject { ..subject, dial_zero: angle.turn(subject.dial_zero, 90 * degree) }
  expect Sheet(ground, subject).skyline == Sheet(turned, turned_subject).skyline
}

test "her line is the skyline from her guess, and fits on the sheet up to 30°" (seed: Int) {
  set_time_limit(120s)
  var rng = hiker.dice(seed), trek = hiker.at_a_quick_pass(edit rng)
  hiker.move_marker_near(edit trek, trek.scene.spot, [0, 3, 30, 150][rng.below(4)], edit rng)
  (ground, subject) = (trek.range().ground, any_subject(trek, edit rng))
  Sheet { scale, picture, skyline, line, .. } =
    Sheet(ground, Subject { ..subject, guess: trek.guess })
  levels = line else panic("there's no line")
  expect trek.guess != trek.scene.spot or levels == skyline.map(y => Level.row(y))
  for x, bearing in column_bearings(ground, subject, trek.guess) {
    expect trek.reading_of(bearing) * picture.width / (360 * degree) == x

    slope = survey.skyline(ground, trek.guess, bearing)
    expect (levels[x] is :above) == ((F64(slope) / 1e6).atan().to_degrees() > 30.0)
    expect levels[x] is :above
      or (levels[x] is :row(y) and scale.slope_at(y) <= slope < scale.slope_at(y - 1))
  }
}

test "a horizon of cloud is painted just as the view paints it" {
  ground = Terrain(point => if point == terrain.center.point() { 4_000.0 } else { 3_000.0 })
  Sheet { scale, picture, .. } = Sheet(ground, from_the_center)
  plain = panorama.paint_along(
    ground,
    from_the_center.scene,
    20,
    9,
    x => from_the_center.middle_of(x),
    y => scale.slope_at(y),
  )
  expect picture == plain
}
