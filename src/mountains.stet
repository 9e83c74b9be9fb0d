// Invents a range: a maze of nameless ridges with the mapped peaks standing over it.
import random { Rng }
import shading
import vectors { vec2 }
import ./peaks { Peak, peak_count }
import ./terrain { Point, Terrain }

pub data Mountains { ground: Terrain, peaks: List<Peak> } where peaks.size == peak_count

const valley_floor = 3_000.0
const ridge_height = 1_450.0

// The range sinks into the clouds within this distance of the map's edge, so that everything in
// sight is on the map.
const shore_width = 2_200.0

pub fn invent(edit rng: Rng) -> Mountains {
  summits = peaks.invent(edit rng)
  noise_origin = vec2(rng.float(), rng.float()) * 1_000_000.0
  ground = Terrain(point => {
    height = max(ridges(point + noise_origin), peak_sides(summits, point, noise_origin))
    valley_floor + (height - valley_floor) * inland_share(point)
  })

  Mountains { ground, peaks: summits }
}

// Each layer of creases is finer than the last, and is strongest on that one's crests, which
// leaves the valleys smooth and the ridges jagged.
fn ridges(point: Point) -> F64 {
  var total = 0.0, weight = 1.0, strength = 0.56, size = 4_200.0, turned = point
  for _ in 0..5 {
    turned = turned.rotate(vec2(0.8, 0.6))
    crest = crease(turned, size).powi(2)
    total += strength * weight * crest
    weight = min(1.5 * weight * crest, 1.0)
    strength *= 0.46
    size *= 0.47
  }

  // Crests rise and dip along their length, into nameless tops and the passes between them.
  valley_floor + ridge_height * total * (0.62 + 0.38 * noise(turned, 1_300.0))
}

fn peak_sides(summits: [Peak], point: Point, noise_origin: Point) -> F64 {
  // Stretching the distance cuts gullies into a peak's sides, but never moves its summit.
  rough = point + noise_origin
  stretch = 1.32 - 0.34 * crease(rough, 900.0) - 0.12 * crease(rough, 310.0)

  var highest = 0.0
  for peak in summits {
    distance = (point - peak.spot.point()).length()
    highest = max(highest, F64(peak.height) - peak.shape.fall(distance * stretch))
  }

  highest
}

// Noise from 0 to 1, with sharp crests about `size` apart.
fn crease(point: Point, size: F64) -> F64 { 1.0 - (2.0 * noise(point, size) - 1.0).abs() }

// Smooth noise from 0 to 1, with bumps about `size` apart.
pub fn noise(point: Point, size: F64) -> F64 { shading.noise(point.scale(1.0 / size).to_f32()) }

// 0 at the map's edge, rising to 1 inland.
fn inland_share(point: Point) -> F64 {
  from_edge = F64(terrain.extent / 2) - (point - terrain.center.point()).max_abs_component()
  1.0 - (1.0 - min(from_edge / shore_width, 1.0)).powi(2)
}
