test "zooming aims at the skyline, stops at either end, and rests the bare eye again" {
  start = Gaze { heading: 0 }
  closest = start.zoomed(1, 0).zoomed(1, 0).zoomed(1, 300_000)
  expect closest.zoom.power == 8 and 0 < Lens(closest, 160, 24).y_of(300_000) < 12
  expect closest.zoomed(1, 0) == closest and start.zoomed(-1, 0) == start
  expect closest.zoomed(-3, 300_000) == start
}

test "tilting stops at its limits" {
  expect Gaze { heading: 0 }.tilted(999).tilt == max_tilt
  expect Gaze { heading: 0 }.tilted(-999).tilt == min_tilt
}

test "the middle of the picture is where she looks, and its right is clockwise of that" {
  lens = Lens(Gaze { heading: 0 }, 160, 30)
  expect lens.bearing_at(80) == 0 and lens.slope_at(15) == resting_tilt
  expect lens.bearing_at(160) == 40 * degree and lens.bearing_at(0) == 320 * degree
}

test "a column's bearing leads back to that column" (gaze: Gaze, width: u8, height: u8) {
  lens = Lens(gaze, width, height)
  for x in 0..Int(width) { expect lens.x_of(lens.bearing_at(x)) == x }
}

test "a stride slides the picture by whole pixels" (gaze: Gaze, width: u8, height: u8, x: u8) {
  before = Lens(gaze, width, height)
  after = Lens(gaze.panned(nudges_per_stride), width, height)
  expect after.bearing_at(x) == before.bearing_at(x + before.pixels_per_stride)
}

test "a slope that's exactly a row's own is drawn in that row" {
  lens = Lens(Gaze { heading: 0, zoom: each(Zoom.all) }, 160, 24)
  for y in 0..24 { expect lens.y_of(lens.slope_at(y)) == y }
}
