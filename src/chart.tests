import random
import ./cells { Cells, place_on_map }
import ./mountains
import ./palette { skyless }

fn mark(edit frame: Frame, spot: Spot, symbol: Str, style: Style) {
  labels.draw(edit frame, [label_at(frame, spot.point(), symbol, style)])
}

test "north is up and east is right, and a mark in any corner is on the map" {
  var frame = Frame.new((3, 2))
  mark(edit frame, Spot { east: 0, north: extent }, "a", Style {})
  mark(edit frame, Spot { east: extent, north: extent }, "b", Style {})
  mark(edit frame, Spot { east: 0, north: 0 }, "c", Style {})
  mark(edit frame, Spot { east: extent, north: 0 }, "d", Style {})
  expect frame.text().lines() == ["a b", "c d"]
}

test "an island in the north-east is drawn at the top right, in both media" {
  ground = Terrain(point => if min(point.x, point.y) > 10_000.0 { 4_000.0 } else { 3_000.0 })
  var frame = Frame.new((4, 2)), picture = Picture(4, 2, skyless)
  stipple(edit frame, ground)
  expect frame.text().lines() == ["~~::", "~~~~"]

  paint(edit picture, ground)
  for y in 0..4 {
    for x in 0..8 {
      expect (picture.at(x, y).color != cloud_color) == (x >= 4 and y < 2)
    }
  }
}

test "no peak's label covers another's, or runs off the map" (seed: Int) {
  var rng = random.new(seed)
  summits = peaks.invent(edit rng)
  for rows in 8..50 {
    var frame = Frame.new((2 * rows, rows))
    labels.draw(edit frame, summit_marks(frame, summits) + peak_lettering(frame, summits))
    text = frame.text()
    for id, peak in summits {
      expect text.contains("▲{id + 1}")
      expect rows < 15 or text.contains(peak.name)
      expect rows < 28 or text.contains(peak.title())
    }
  }
}

test "a ray runs from its spot to the edge, where its label is" {
  var frame = Frame.new((4, 2)), picture = Picture(4, 2, skyless)
  from = Spot { east: 6_000, north: 18_000 }
  draw_ray(edit picture, from, 90 * angle.degree, shading.white)
  blocks.draw(edit frame, picture, :ink, :in_front)
  expect frame.text().trim_end() == " ▀▀▀"

  labels.draw(edit frame, [ray_label(frame, from, 90 * angle.degree, "7", Style {})])
  expect frame.text().trim_end() == " ▀▀7"
}

test "at any size, the peaks and the clouds are drawn over the ground that they're on" (seed: Int) {
  var rng = random.new(seed)
  range = mountains.invent(edit rng)
  rows = rng.between(9, 50)
  var frame = Frame.new((2 * rows, rows)), picture = Picture(2 * rows, rows, skyless)
  labels.draw(edit frame, summit_marks(frame, range.peaks) + peak_lettering(frame, range.peaks))
  map = Cells(frame)
  for peak in range.peaks {
    (column, row) = place_on_map(peak.spot, rows)
    expect map.rows[row][column].char == '▲'
  }

  paint(edit picture, range.ground)
  for y in 0..2 * rows {
    for x in 0..4 * rows {
      east = F64(2 * x + 1) * 2_500.0 / F64(rows)
      north = 20_000.0 - F64(2 * y + 1) * 5_000.0 / F64(rows)
      is_under_cloud = range.ground.height_at(vec2(east, north)) < cloud_top
      expect (picture.at(x, y).color == cloud_color) == is_under_cloud
    }
  }
}

// From 0 for black to 1 for white.
fn luminance(color: tui.Color) -> F32 {
  :rgb(r, g, b) = color else panic("it isn't a color of its own")
  light = shading.srgb(u32(r) * 0x10000 + u32(g) * 0x100 + u32(b))
  0.2126 * light.r + 0.7152 * light.g + 0.0722 * light.b
}

test "a dot stands out from the map's ground in any light, by 3 to 1 at least" {
  (ground, medium) = (each(0x647864, 0x988470, 0xece4d8, 0xd0d0e4), each(Medium.paint, :paint_256))
  for percent in 0..=125 {
    var frame = Frame.new((1, 1)), picture = Picture(1, 1, skyless)
    color = shading.srgb(u32(ground)) * (F32(percent) / 100.0)
    for quarter in 0..4 { picture.set(quarter % 2, quarter / 2, Pixel { color }) }
    draw_dot(edit frame, picture, 0, 0, medium)

    style = frame.runs()[0][0].style
    (dot, behind) = (luminance(style.color) + 0.05, luminance(style.background) + 0.05)
    expect frame.text().trim() == "•" and max(dot / behind, behind / dot) >= 3.0
  }
}

test "a route's length is that of its legs, with no fraction of a meter lost" (passes: List<Spot>) {
  // This is in hundredths of a millimeter, and each leg is rounded down.
  var total = 0
  for next in 1..passes.size {
    east = (passes[next].east - passes[next - 1].east) * 100_000
    north = (passes[next].north - passes[next - 1].north) * 100_000
    total += (east * east + north * north).isqrt()
  }

  expect (route_length(passes) - F64(total) / 100_000.0).abs() <= 0.0001 * F64(passes.size)
}
