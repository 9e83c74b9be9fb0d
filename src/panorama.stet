// Paints the view from a pass.
import shading { Rgb, smoothstep, srgb }
import vectors { Vec3, vec2 }
import ./angle { Bearing }
import ./gaze { Lens }
import ./mountains { noise }
import ./palette { Palette }
import ./picture { Motif, Picture, Pixel }
import ./sight { Eye, Sample, Slope }
import ./terrain { Point, Spot, Terrain, cloud_top }

pub table Weather | sky: Rgb       | haze: Rgb      | sunlight: Rgb  | shade: Rgb {
  clear           | srgb(0x2f6fc4) | srgb(0xb4d2ee) | srgb(0xfff4e0) | srgb(0x647ca8)
  rosy            | srgb(0x4a5ca8) | srgb(0xf0c4c4) | srgb(0xffd0bc) | srgb(0x686c9c)
  frosty          | srgb(0x183c8c) | srgb(0x94bce4) | srgb(0xf8fcff) | srgb(0x587098)
  golden          | srgb(0x4884b4) | srgb(0xf0dcb0) | srgb(0xffe4ac) | srgb(0x687490)
  glowing         | srgb(0x383878) | srgb(0xf0a884) | srgb(0xffb488) | srgb(0x605c90)
}

// Each takes in the whole of its weather's sky, so a mountain keeps its color wherever she looks.
const palettes: List<Palette> = Weather.all.map(weather => {
  Palette(List.filled_by(101, step => weather.sky.mix(weather.haze, F32(step) / 100.0)))
})

// The sun's bearing is drawn by lot, or the shadows would be a compass.
pub data Scene { spot: Spot, weather: Weather, sun: Bearing }

pub fn paint(ground: Terrain, scene: Scene, lens: Lens) -> Picture {
  (columns, rows) = (lens.width / 2, lens.height / 2)
  paint_along(ground, scene, columns, rows, x => lens.bearing_at(x), y => lens.slope_at(y))
}

// A picture that fills this many cells. Each column of pixels has a bearing, and each row a slope.
pub fn paint_along(
  ground: Terrain,
  scene: Scene,
  columns: Size,
  rows: Size,
  bearing_at: fn(Int) -> Bearing,
  slope_at: fn(Int) -> Slope,
) -> Picture {
  var picture = Picture(columns, rows, palettes[Int(scene.weather)])
  eye = Eye(ground, scene.spot)

  // These run from the bottom row up to one above the top, which shows whether that row is a crest.
  lines = List.filled_by(picture.height + 1, up => slope_at(picture.height - 1 - up))
  for x in 0..picture.width {
    bearing = bearing_at(x)
    samples = sight.profile(ground, eye, bearing)
    hits = sight.first_hits(samples, lines)
    surfaces = List.filled_by(lines.size, up => surface(eye, lines[up], samples.get(hits[up])))
    way = terrain.direction(bearing)
    for up in 0..picture.height {
      color = match surfaces[up] {
        :sky => sky_color(scene.weather, lines[up])
        :cloud(distance) => cloud_color(scene.weather, eye.point + way * distance, distance)
        :ground(distance) => ground_color(ground, scene, eye.point + way * distance, distance)
      }

      is_crest = surfaces[up] is :ground(_)
        and (surfaces[up + 1] is not :ground(_) or hides_a_valley(samples[hits[up]..hits[up + 1]]))

      // A darker rim shows which ridge is in front, and keeps snow from melting into a pale sky.
      rimmed = if is_crest { color * 0.7 } else { color }
      pixel = Pixel { color: rimmed, is_inked: is_crest, motif: motif_of(surfaces[up]) }
      picture.set(x, picture.height - 1 - up, pixel)
    }
  }

  picture
}

// What a line of sight ends at, and how far away.
type Surface = sky | cloud(F64) | ground(F64)

table motif_of(seen: Surface) -> Motif {
  :sky       => :sky
  :cloud(_)  => :other
  :ground(_) => :mountain
}

fn surface(eye: Eye, line: Slope, hit: Sample?) -> Surface {
  if line < 0 {
    to_cloud = (cloud_top - eye.height) * sight.slope_scale / F64(line)
    if to_cloud < (hit?.distance else F64.infinity()) { return :cloud(to_cloud) }
  }

  if hit is some(sample) { :ground(sample.distance) } else { :sky }
}

// Whether a good stretch of this ground is out of sight behind an earlier part of it.
fn hides_a_valley(samples: [Sample]) -> Bool {
  var crest = samples.first() else return false
  for sample in samples {
    if sample.slope > crest.slope { crest = sample }
    if sample.distance - crest.distance > 700.0 { return true }
  }

  false
}

fn sky_color(weather: Weather, line: Slope) -> Rgb {
  weather.sky.mix(weather.haze, shading.exp(F32(line) / -120_000.0))
}

fn cloud_color(weather: Weather, point: Point, distance: F64) -> Rgb {
  billow = F32(0.6 * noise(point, 700.0) + 0.4 * noise(point, 230.0))
  color = weather.shade + weather.sunlight * (0.4 + 0.5 * billow)
  weather.haze.mix(color, shading.exp(F32(distance) / -60_000.0))
}

const turf = srgb(0x525844)
const rock = srgb(0x6c625c)
const snow = srgb(0xffffff)

fn ground_color(ground: Terrain, scene: Scene, point: Point, distance: F64) -> Rgb {
  height = ground.height_at(point)
  normal = ground.normal_at(point, 30.0)

  // Stones show only near by. Farther off they'd be smaller than a pixel, and would just flicker.
  nearness = (-distance / 350.0).exp()
  stones = nearness * (noise(point, 3.0) + noise(point, 14.0) - 1.0)
  grain = stones + noise(point, 130.0) - 0.5
  strata = 0.15 * (height / 17.0 + 3.0 * grain).sin() * (1.0 - normal.z)

  // Snow lies on high ground that isn't too steep to hold it, and in patches lower down.
  snow_cover = smoothstep(4_050.0, 4_250.0, F32(height + 300.0 * grain))
    * smoothstep(0.42, 0.62, F32(normal.z))
  bare = turf.mix(rock, smoothstep(3_500.0, 3_900.0, F32(height + 500.0 * grain)))
  material = (bare * F32(1.0 + 0.6 * grain + 2.0 * strata)).mix(snow, snow_cover)

  to_sun = Vec3.of(terrain.direction(scene.sun) * 0.8, 0.6)
  light = scene.weather.shade + scene.weather.sunlight * F32(max(normal.dot(to_sun), 0.0))

  // Slopes fade as they near the clouds, which sets each ridge off from the one in front.
  fog = 0.5 * smoothstep(140.0, 0.0, F32(height - cloud_top))
  through_air((material * light).mix(scene.weather.haze, fog), scene.weather, distance)
}

fn through_air(color: Rgb, weather: Weather, distance: F64) -> Rgb {
  weather.haze.mix(weather.sky, 0.7).mix(color, shading.exp(F32(distance) / -17_000.0))
}

// Covers the picture with mist, which lifts in tatters from the bottom as `amount` falls from 1
// to 0.
pub fn veil(edit picture: Picture, amount: F64) {
  if amount == 0.0 { return }

  for y in 0..picture.height {
    for x in 0..picture.width {
      place = vec2(F64(x) / 6.0, F64(y)) * (1.0 / F64(picture.height))
      tatters = noise(place - vec2(amount, amount), 0.25)
      thickness = smoothstep(0.0, 0.8, F32(2.5 * amount - place.y - 0.7 * tatters))
      mist = srgb(0xb4bcc8).mix(srgb(0xe4e8f0), F32(tatters))
      Pixel { color, is_inked, motif } = picture.at(x, y)
      picture.set(x, y, Pixel {
        color: color.mix(mist, thickness),
        is_inked: is_inked and thickness < 0.5,
        motif: if thickness > 0.0 { :other } else { motif },
      })
    }
  }
}
