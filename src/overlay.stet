// What's drawn over the mountains, in the view and in the sketch alike.
import shading { Rgb }
import ./angle { Bearing }
import ./blocks { Medium }
import ./labels { Label }
import ./picture { Level, Picture }
import ./sight
import ./summits { Summit }
import ./theme
import ./trek { Trek }

// The key to her line, and any finding in the row above it.
pub data Captions { key: Label, finding: Label? }

// There are none until she has guessed.
pub fn captions(trek: Trek, last_row: Int) -> Captions? {
  if not trek.has_guessed { return none }

  Captions {
    key: caption("line: skyline from your guess", theme.guess_color, last_row),
    finding: trek.finding.map(finding => {
      caption(finding.sentence(trek.range().peaks), theme.finding_color, last_row - 1)
    }),
  }
}

fn caption(text: Str, color: Rgb, row: Int) -> Label {
  Label { text: " {text} ", style: theme.badge(color), column: 0, row }
}

pub fn Captions.labels(self) -> List<Label> {
  if @finding is some(finding) { [@key, finding] } else { [@key] }
}

// Text for a bearing, and the row that it would like. The view and the sketch each make it a label.
pub data Tag { text: Text, color: Rgb, bearing: Bearing, row: Int }

// For her sightings, and any pin.
pub fn noted_tags(trek: Trek) -> List<Tag> {
  sighted = trek.notebook.sightings.map(sighting => Tag {
    text: "{sighting.peak + 1}?",
    color: theme.sighting_color,
    bearing: trek.bearing_of(sighting.reading),
    row: 0,
  })

  pin = trek.pin else return sighted
  sighted + [Tag { text: "pin", color: theme.pin_color, bearing: pin, row: 1 }]
}

// The crosshair has one only while she's measuring from the pin.
pub fn crosshair_tag(trek: Trek) -> Tag? {
  (pin, heading) = (try trek.pin, trek.gaze.heading)
  text = " {angle.in_degrees(angle.offset(pin, heading).abs())} from pin "
  Tag { text, color: theme.crosshair_color, bearing: heading, row: 1 }
}

// A line down from the sky.
pub data Hairline { bearing: Bearing, color: Rgb }

// All that she has noted has one. They're drawn in this order, so that the crosshair's is on top.
pub fn hairlines(trek: Trek) -> List<Hairline> {
  noted = noted_tags(trek).map(tag => Hairline { bearing: tag.bearing, color: tag.color })
  noted + [Hairline { bearing: trek.gaze.heading, color: theme.crosshair_color }]
}

// It stops short of the skyline, so as not to cover the summit that it points at.
pub fn draw_hairline(edit picture: Picture, x: Int, skyline: Int, color: Rgb) {
  for y in 0..picture.height {
    if y < skyline - 2 or y > max(skyline + 2, picture.height - 3) { picture.ink(x, y, color) }
  }
}

// Both skylines have north in the same place, so they part wherever the guess misleads. Without
// colors the line is dashed, and so it is along the picture's edge where it's too high or low to
// fit. `line` has its level in each column of pixels.
pub fn trace_line(edit picture: Picture, line: [Level], medium: Medium) {
  var previous: Int? = none
  for x, level in line {
    y = match level {
      :above => 0
      :row(row) => row
      :below => picture.height - 1
    }

    is_solid = medium is not :ink and level is :row(_)
    if is_solid or x % 4 < 2 {
      // Cliffs are joined up, so that the line has no gaps.
      from = if previous is some(last) { last + (y - last).sign() } else { y }
      for row in min(from, y)..=max(from, y) { picture.ink(x, row, theme.guess_color) }
    }

    previous = y
  }
}

// A summit that's in sight from the pass, and whether something else is in front of it.
pub data RealSummit { summit: Summit, is_behind: Bool }

pub fn real_summits(trek: Trek) -> List<RealSummit> {
  (range, pass) = (trek.range(), trek.scene.spot)
  summits.in_sight_from(range, pass).map(summit => RealSummit {
    summit,
    is_behind: sight.is_summit_covered(range.ground, pass, range.peaks[summit.peak]),
  })
}
