// The peaks that the map names. Each has a shape that can be told from any side.
import random { Rng }
import ./terrain { Spot, spot_step }

pub const peak_count = 7

// A peak's position in the map's legend.
pub type PeakId = Int where 0 <= it < peak_count

pub table Shape | title: Str | icon: Str {
  horn          | "Horn"     | "▁▃▆▃▁"
  dome          | "Dome"     | "▃▅▆▅▃"
  mesa          | "Table"    | "▁▅▅▅▁"
  needle        | "Needle"   | "▁▁▇▁▁"
}

pub data Peak { name: Text, shape: Shape, spot: Spot, height: Int }

pub fn Peak.title(self) -> Text { "{@name} {@shape.title}" }

// How far below its summit a peak's side is, at this distance from the summit.
pub fn Shape.fall(self, distance: F64) -> F64 {
  match self {
    :horn => 0.45 * distance + 0.8 * min(distance, 600.0)
    :dome => 560.0 * min(distance / 950.0, 1.0).pow(2.7) + 0.5 * max(distance - 950.0, 0.0)
    :mesa => 0.03 * distance
      + (distance - 520.0).clamp(0.0, 110.0) * 3.0
      + 0.5 * max(distance - 630.0, 0.0)
    :needle => 0.4 * distance + 3.0 * min(distance, 160.0)
  }
}

const names: List<Text> = [
  "Anvar", "Brenn", "Corva", "Druma", "Eisel", "Fenna", "Grell", "Hauk", "Isk", "Jorna", "Kesh",
  "Lumo", "Morra", "Nuvo", "Orsa", "Pyrr", "Rask", "Sella", "Tarn", "Ulva", "Varg", "Yeva", "Zirn",
]

// Peaks stay this far from the map's edge, and from each other.
const margin = 2_500
const min_spacing = 5_000

pub fn invent(edit rng: Rng) -> List<Peak> {
  claim result.size == peak_count

  spots = scatter(edit rng)
  chosen_names = rng.sample(names, peak_count)

  // No shape is used more than twice, so a silhouette narrows a summit down to two names.
  var shapes = Shape.all.map(shape => shape)
  rng.shuffle(edit shapes)

  List.filled_by(peak_count, id => Peak {
    name: chosen_names[id],
    shape: shapes[id / 2],
    spot: spots[id],
    height: 10 * rng.between(460, 500),
  })
}

// It takes 35 throws on average, and the odds of needing more halve with every dozen.
const max_throws = 2_000

fn scatter(edit rng: Rng) -> List<Spot> {
  var spots = List<Spot>()
  for _ in 0..max_throws {
    spot = Spot { east: inland_coordinate(edit rng), north: inland_coordinate(edit rng) }

    // Evicting a lone neighbor, in place of giving way to it, keeps the search from getting stuck.
    if spots.count(other => other.distance_to(spot) < min_spacing) <= 1 {
      spots.retain(other => other.distance_to(spot) >= min_spacing)
      spots.push(spot)
    }

    if spots.size == peak_count { return spots }
  }

  panic("the peaks don't fit on the map")
}

fn inland_coordinate(edit rng: Rng) -> terrain.Coordinate {
  spot_step * rng.between(margin / spot_step, (terrain.extent - margin) / spot_step)
}

test "peaks stand apart, have their own names, and share a shape with one other at most" (
  seed: Int,
) {
  var rng = random.new(seed)
  peaks = invent(edit rng)
  for peak in peaks {
    expect peaks.count(other => other.spot.distance_to(peak.spot) < 5_000) == 1
    expect peaks.count(other => other.name == peak.name) == 1
    expect peaks.count(other => other.shape == peak.shape) <= 2
  }
}
