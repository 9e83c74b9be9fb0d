// What's drawn over the mountains, in the view and in the sketch alike.
import shading { Rgb }
import ./angle { Bearing }
import ./blocks { Medium }
import ./labels { Label }
import ./picture { Picture }
import ./sight
import ./summits { Summit }
import ./theme
import ./trek { Trek }

// The key to her line, and any finding in the row above it.
pub data Captions { key: Label, finding: Label? }

// There are none until she has guessed.
pub fn captions(trek: Trek, last_row: Int) -> Captions? {
  if not trek.has_guessed { return none }

  Captions {
    key: caption("line: skyline from your guess", theme.guess_color, last_row),
    finding: trek.finding.map(finding => {
      caption(finding.sentence(trek.range().peaks), theme.finding_color, last_row - 1)
    }),
  }
}

fn caption(text: Str, color: Rgb, row: Int) -> Label {
  Label { text: " {text} ", style: theme.badge(color), column: 0, row }
}

pub fn Captions.labels(self) -> List<Label> {
  if @finding is some(finding) { [@key, finding] } else { [@key] }
}

// A label in the sky, with a line down toward the skyline.
pub data Pointer { bearing: Bearing, color: Rgb, label: Text, row: Int }

// Her sightings, then any pin, and last the crosshair.
pub fn pointers_of(trek: Trek) -> List<Pointer> {
  var pointers = trek.notebook.sightings.map(sighting => Pointer {
    bearing: trek.bearing_of(sighting.reading),
    color: theme.sighting_color,
    label: "{sighting.peak + 1}?",
    row: 0,
  })

  var crosshair = Pointer {
    bearing: trek.gaze.heading,
    color: theme.crosshair_color,
    label: "",
    row: 1,
  }

  if trek.pin is some(pin) {
    pointers.push(Pointer { bearing: pin, color: theme.pin_color, label: "pin", row: 1 })
    crosshair.label = " {angle.in_degrees(angle.offset(pin, trek.gaze.heading).abs())} from pin "
  }

  pointers + [crosshair]
}

// It stops short of the skyline, so as not to cover the summit that it points at.
pub fn draw_hairline(edit picture: Picture, x: Int, skyline: Int, color: Rgb) {
  for y in 0..picture.height {
    if y < skyline - 2 or y > max(skyline + 2, picture.height - 3) { picture.ink(x, y, color) }
  }
}

// Both skylines have north in the same place, so they part wherever the guess misleads. Without
// colors the line is dashed, and so it is along the picture's edge where it's too high or low to
// fit. `line` has its row in each column of pixels.
pub fn trace_line(edit picture: Picture, line: [Int], medium: Medium) {
  var previous: Int? = none
  for x, exact in line {
    y = max(min(exact, picture.height - 1), 0)
    is_solid = medium is not :ink and y == exact
    if is_solid or x % 4 < 2 {
      // Cliffs are joined up, so that the line has no gaps.
      from = if previous is some(last) { last + (y - last).sign() } else { y }
      for row in min(from, y)..=max(from, y) { picture.ink(x, row, theme.guess_color) }
    }

    previous = y
  }
}

// A summit that's in sight from the pass, and whether something else is in front of it.
pub data RealSummit { summit: Summit, is_behind: Bool }

pub fn real_summits(trek: Trek) -> List<RealSummit> {
  (range, pass) = (trek.range(), trek.scene.spot)
  summits.in_sight_from(range, pass).map(summit => RealSummit {
    summit,
    is_behind: sight.is_summit_covered(range.ground, pass, range.peaks[summit.peak]),
  })
}
