// Where the player is looking, and how that maps onto a picture's pixels.
import ./angle { Bearing, degree }
import ./sight { Slope }

pub table Zoom | power: Int {
  bare_eye     | 1
  low          | 2
  medium       | 4
  high         | 8
}

// The slope of a line that's one degree above the horizon.
const slope_per_degree = 17_456

// The slope of the line of sight through the middle of the view.
pub type Tilt = Int where min_tilt <= it <= max_tilt

const min_tilt = -30 * slope_per_degree
const max_tilt = 60 * slope_per_degree

// With the bare eye, this takes in both the clouds and the highest skyline that a pass can have.
const resting_tilt = 6 * slope_per_degree

pub data Gaze { heading: Bearing, tilt: Tilt = resting_tilt, zoom: Zoom = :bare_eye }

// A nudge is the smallest turn that a key makes. At every zoom, whole nudges make up a circle.
fn Gaze.nudge(self) -> Int { degree / @zoom.power }

fn Gaze.vertical_nudge(self) -> Slope { slope_per_degree / @zoom.power }

// Positive is to the right.
pub fn Gaze.panned(self, nudges: Int) -> Gaze {
  Gaze { ..self, heading: angle.turn(@heading, nudges * @nudge()) }
}

// Any run of pans comes to the same as one pan by their total.
pub proof fn pans_add_up(gaze: Gaze, first: i32, second: i32) {
  claim gaze.panned(first).panned(second) == gaze.panned(Int(first) + second)
}

// A pan comes back to the same gaze after a full circle either way, and no sooner.
pub proof fn a_full_circle_comes_back(gaze: Gaze, nudges: i32) {
  require -360 * gaze.zoom.power <= nudges <= 360 * gaze.zoom.power and nudges != 0

  claim (gaze.panned(nudges) == gaze) == (Int(nudges).abs() == 360 * gaze.zoom.power)
}

// Positive is up.
pub fn Gaze.tilted(self, nudges: Int) -> Gaze {
  Gaze { ..self, tilt: (@tilt + nudges * @vertical_nudge()).clamp(min_tilt, max_tilt) }
}

// Positive is closer.
pub fn Gaze.zoomed(self, steps: Int, skyline: Slope) -> Gaze {
  claim result.heading == @heading

  zoom = Zoom.all.get(Int(@zoom) + steps) else return self
  aimed(@heading, zoom, skyline)
}

// `skyline` is the one on the new heading. If that's no turn at all, she keeps her tilt.
pub fn Gaze.turned_to(self, heading: Bearing, skyline: Slope) -> Gaze {
  claim result.heading == heading and result.zoom == @zoom

  if heading == @heading { self } else { aimed(heading, @zoom, skyline) }
}

// Binoculars are aimed just under the skyline, or they'd often show only sky.
fn aimed(heading: Bearing, zoom: Zoom, skyline: Slope) -> Gaze {
  tilt = if zoom is :bare_eye { resting_tilt } else { skyline - 4 * slope_per_degree / zoom.power }
  Gaze { heading, tilt: tilt.clamp(min_tilt, max_tilt), zoom }
}

// A gaze, fitted to a picture whose pixels are twice as tall as they're wide. Like any panorama,
// it's a cylinder: columns are evenly spaced in bearing, and rows in slope.
pub type Lens {
  gaze: Gaze,
  pub readonly width: Size,
  pub readonly height: Size,
  pixels_per_stride: Int,
} where pixels_per_stride >= 1

// A stride, the usual turn, is a whole number of pixels, so the picture slides without shimmering.
pub const nudges_per_stride = 4

// The bare eye takes in at least 60° across and 30° from top to bottom, unless the picture is such
// a thin strip that it would then show more than a full circle.
pub fn Lens.new(gaze: Gaze, width: Size, height: Size) -> Lens {
  fitted = min(width * nudges_per_stride / 60, 2 * height * nudges_per_stride / 30)
  least = width * nudges_per_stride / 360 + 1
  Lens { gaze, width, height, pixels_per_stride: max(fitted, least) }
}

fn Lens.stride(self) -> Int { nudges_per_stride * @gaze.nudge() }

fn Lens.vertical_stride(self) -> Slope { 2 * nudges_per_stride * @gaze.vertical_nudge() }

pub fn Lens.bearing_at(self, x: Int) -> Bearing {
  angle.turn(@gaze.heading, ((x - @width / 2) * @stride()).floor_div(@pixels_per_stride))
}

pub fn Lens.slope_at(self, y: Int) -> Slope {
  @gaze.tilt + ((@height / 2 - y) * @vertical_stride()).floor_div(@pixels_per_stride)
}

// How wide an angle is in the picture, to the nearest pixel.
pub fn Lens.pixels_in(self, amount: Int) -> Int {
  (2 * amount * @pixels_per_stride + @stride()).floor_div(2 * @stride())
}

// The nearest column of pixels, which may be outside the picture.
pub fn Lens.x_of(self, bearing: Bearing) -> Int {
  @width / 2 + @pixels_in(angle.offset(@gaze.heading, bearing))
}

// The highest row of pixels that's at or below this slope, which may be outside the picture.
pub fn Lens.y_of(self, slope: Slope) -> Int {
  claim @slope_at(result) <= slope < @slope_at(result - 1)

  // A row's slope is rounded down, so this takes any row that's short of the next whole slope.
  @height / 2 - ((slope + 1 - @gaze.tilt) * @pixels_per_stride - 1).floor_div(@vertical_stride())
}
