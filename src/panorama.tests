import random
import extra/tui { Frame }
import ./angle { degree }
import ./blocks
import ./gaze { Gaze }
import ./survey

const scene = Scene { spot: terrain.center, weather: :clear, sun: 0 }

// A plain with a wall 500 m high across it, 2 km north of the player, and a ridge 4 km beyond that.
fn walled_plain(ridge_height: F64) -> Terrain {
  Terrain(point => {
    wall = if 12_000.0 <= point.y <= 12_100.0 { 500.0 } else { 0.0 }
    4_000.0 + max(wall, ridge_height - (point.y - 16_000.0).abs())
  })
}

fn view(ground: Terrain, gaze: Gaze) -> Picture { paint(ground, scene, Lens(gaze, 80, 24)) }

fn crests_in_the_middle(picture: Picture) -> Int {
  List.filled_by(picture.height, y => picture.at(40, y)).count(pixel => pixel.is_inked)
}

test "a ridge behind a wall changes no pixel, until it's high enough to show over the top" {
  north = Gaze { heading: 0 }
  bare = view(walled_plain(0.0), north)
  expect view(walled_plain(1_400.0), north) == bare and crests_in_the_middle(bare) == 1

  overtopped = view(walled_plain(1_900.0), north)
  expect crests_in_the_middle(overtopped) == 2
  for y in Lens(north, 80, 24).y_of(241_000)..24 { expect overtopped.at(40, y) == bare.at(40, y) }
}

test "a tower to the north-east is right of north, and left of east" {
  tower = Spot { east: 12_000, north: 12_000 }
  ground =
    Terrain(point => if (point - tower.point()).length() < 100.0 { 4_600.0 } else { 4_000.0 })
  (heading, x) = each((25, 65), (65, 15))
  picture = view(ground, Gaze { heading: heading * degree })
  expect picture.at(x, 10) != picture.at(40, 10) and picture.at(80 - x, 10) == picture.at(40, 10)
}

test "clouds hide the ground under them, and a ridge hides the clouds behind it" {
  eye = Eye { point: terrain.center.point(), height: cloud_top + 100.0 }
  expect surface(eye, -100_000, Sample { distance: 1_200.0, slope: 0 }) == :cloud(1_000.0)
  expect surface(eye, -100_000, Sample { distance: 800.0, slope: 0 }) == :ground(800.0)
  expect surface(eye, -100_000, none) == :cloud(1_000.0)
  expect surface(eye, 0, none) == :sky
}

// The color of the first thing that a line of sight meets.
fn due_color(ground: Terrain, from: Spot, bearing: Bearing, line: Slope) -> Rgb {
  mark = survey.walk(ground, from, bearing).first_where(mark => mark.slope >= line)
  to_cloud = (cloud_top - survey.eye_level(ground, from)) * 1e6 / F64(line)
  if line < 0 and to_cloud < (mark?.distance else F64.infinity()) {
    point = from.point() + terrain.direction(bearing) * to_cloud
    return cloud_color(scene.weather, point, to_cloud)
  }

  met = mark else return sky_color(scene.weather, line)
  ground_color(ground, scene, met.point, met.distance)
}

test "in invented mountains, each pixel shows the nearest thing on its line of sight" (seed: Int) {
  var rng = random.new(seed)
  ground = mountains.invent(edit rng).ground
  for _ in 0..8 {
    spot = Spot { east: rng.between(0, 20_000), north: rng.between(0, 20_000) }

    // The view is only ever painted from a pass, which is above the clouds.
    if ground.height_at(spot.point()) < cloud_top { continue }

    lens = Lens(Gaze { heading: rng.below(angle.full_circle), zoom: :high }, 2, 40)
    picture = paint(ground, Scene { ..scene, spot }, lens)
    for x in 0..2 {
      for y in 0..40 {
        (pixel, due) =
          (picture.at(x, y), due_color(ground, spot, lens.bearing_at(x), lens.slope_at(y)))
        expect pixel.color == if pixel.is_inked { due * 0.7 } else { due }
      }
    }
  }
}

test "turning the mountains and the player together changes no line of the view" (seed: Int) {
  var rng = random.new(seed)
  ground = mountains.invent(edit rng).ground
  spot = Spot { east: rng.between(0, 20_000), north: rng.between(0, 20_000) }
  gaze = Gaze { heading: rng.below(angle.full_circle) }

  // This is a quarter turn clockwise about the map's center.
  turned = Terrain(point => ground.height_at(vec2(20_000.0 - point.y, point.x)))
  turned_spot = Spot { east: spot.north, north: 20_000 - spot.east }
  expect line_drawing(ground, spot, gaze) == line_drawing(turned, turned_spot, gaze.panned(90))
}

fn line_drawing(ground: Terrain, spot: Spot, gaze: Gaze) -> Text {
  var frame = Frame.new((40, 12))
  picture = paint(ground, Scene { ..scene, spot }, Lens(gaze, 80, 24))
  blocks.draw(edit frame, picture, :ink, :in_front)
  frame.text()
}

// The color in the middle of a hillside that rises toward this bearing.
fn hillside_color(uphill: Bearing, sun: Bearing) -> Rgb {
  (middle, way) = (terrain.center.point(), terrain.direction(uphill))
  ground = Terrain(point => 4_000.0 + 0.7 * (point - middle).dot(way))
  ground_color(ground, Scene { ..scene, sun }, middle, 1_000.0)
}

test "a slope is lit by the sun alone, and not by how it lies to north" {
  sunny = hillside_color(0, 150 * degree)
  uphill = each(70, 180, 290) * degree
  expect (hillside_color(uphill, angle.turn(uphill, 150 * degree)).g - sunny.g).abs() < 1e-5
  expect hillside_color(uphill, uphill).g < sunny.g
}
