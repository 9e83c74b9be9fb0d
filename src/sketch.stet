// The screen that shows the whole horizon: a sheet that's cut into strips, each over its own dial.
import extra/tui { Frame, Style }
import ./angle { degree }
import ./app { App }
import ./blocks { Medium }
import ./dial
import ./labels { Area, Label }
import ./notebook { Reading }
import ./overlay { RealSummit, Tag }
import ./panorama
import ./sheet { Sheet, Subject, min_rows }
import ./theme
import ./trek { Trek }

pub fn draw(edit frame: Frame, edit app: App, medium: Medium) {
  if frame.columns == 0 { return }

  sheet = app.sheet(subject_of(app.trek, frame.columns, frame.rows))
  trek = app.trek
  var picture = copy sheet.picture
  panorama.veil(edit picture, app.mist_share())

  for hairline in overlay.hairlines(trek) {
    // A hairline would spoil a tip in the other half of its cell, so it stops short of both.
    x = sheet.subject.x_of(trek.reading_of(hairline.bearing))
    overlay.draw_hairline(edit picture, x, sheet.skyline_in(x / 2).0, hairline.color)
  }

  if sheet.line is some(line) { overlay.trace_line(edit picture, line, medium) }

  tags = tags_of(sheet, trek)
  for index in 0..sheet.subject.columns / frame.columns {
    strip = Strip { subject: sheet.subject, first: index * frame.columns, columns: frame.columns }
    var part = Frame.new((strip.columns, sheet.subject.rows + 1))
    blocks.draw(edit part, picture.part(strip.first, strip.columns), medium, app.layer())
    labels.draw(edit part, strip.lettering(sheet, trek, tags) + strip.dial_labels(trek))
    frame.put_frame(0, index * part.rows, part)
  }

  if overlay.captions(trek, frame.rows - 1) is some(captions) {
    labels.draw(edit frame, captions.labels())
  }
}

// In the order that they're placed. The crosshair's comes last, so that the others stay put as she
// turns. It's wide, so it goes in the foreground.
fn tags_of(sheet: Sheet, trek: Trek) -> List<Tag> {
  var tags = overlay.noted_tags(trek)
  if trek.has_guessed {
    tags += overlay.real_summits(trek).map(seen => summit_tag(sheet, seen))
  }

  if overlay.crosshair_tag(trek) is some(crosshair) {
    tags.push(Tag { ..crosshair, row: foreground_row(sheet) })
  }

  tags
}

fn summit_tag(sheet: Sheet, seen: RealSummit) -> Tag {
  number = seen.summit.peak + 1
  Tag {
    text: if seen.is_behind { "({number})" } else { "{number}" },
    color: theme.truth_color,
    bearing: seen.summit.bearing,
    row: min(sheet.scale.y_of(seen.summit.slope) / 2 - 1, foreground_row(sheet)),
  }
}

fn foreground_row(sheet: Sheet) -> Int { sheet.subject.rows - 1 }

const caption_rows = 2

// The sheet that fills this many cells, once it's cut into strips and has any captions under it.
fn subject_of(trek: Trek, columns: Size, rows: Size) -> Subject {
  room = if trek.has_guessed { rows - caption_rows } else { rows }
  strips = strip_count(columns, rows)
  Subject {
    scene: trek.scene,
    dial_zero: trek.bearing_of(0),
    columns: strips * columns,
    rows: max(room / strips - 1, min_rows),
    guess: if trek.has_guessed { trek.guess } else { none },
  }
}

// From top to bottom, a strip usually takes in about this many degrees.
const usual_degrees = 24

// As many as there can be without squashing the mountains, whose cells are twice as tall as they're
// wide. A single strip would stretch every dome into a spire.
fn strip_count(columns: Size, rows: Size) -> Int {
  [6, 4, 3].first_where(count => 2 * (rows / count - 1) * 360 >= count * columns * usual_degrees)
    else 2
}

// Some columns of a sheet's cells.
data Strip { subject: Subject, first: Size, columns: Size }

// Text that's centered on a reading, or moved in from the strip's end so that all of it shows. It's
// none if the reading is on another strip.
fn Strip.label(self, reading: Reading, row: Int, text: Str, style: Style) -> Label? {
  middle = @subject.x_of(reading) / 2 - @first
  if not (0 <= middle < @columns) { return none }

  width = text.char_count()
  Label { text, style, column: max(min(middle - (width - 1) / 2, @columns - width), 0), row }
}

// Labels keep clear of the real skyline, as they do of each other.
fn Strip.label_area(self, sheet: Sheet) -> Area {
  var skyline = List<(Int, Int)>()
  for column in 0..@columns {
    (high, low) = sheet.skyline_in(@first + column)
    for row in high / 2..=low / 2 { skyline.push((column, row)) }
  }

  Area { columns: @columns, top: 0, rows: @subject.rows, reserved: skyline }
}

fn Strip.lettering(self, sheet: Sheet, trek: Trek, tags: [Tag]) -> List<Label> {
  wanted = tags.filter_map(tag => {
    @label(trek.reading_of(tag.bearing), tag.row, tag.text, theme.badge(tag.color))
  })

  labels.placed_in_order(wanted, @label_area(sheet), [])
}

fn Strip.dial_labels(self, trek: Trek) -> List<Label> {
  var written = List<Label>()
  (row, badge) = (@subject.rows, theme.badge(theme.crosshair_color))
  if @label(trek.reading(), row, dial.readout(trek), badge) is some(readout) {
    written.push(readout)
  }

  // Each strip begins with a number.
  span = 360 * @columns / @subject.columns
  step = dial.step(span, amount => @subject.x_of(amount)) else span
  for degrees in 0..360 by step {
    number = @label(degrees * degree, row, "{degrees}", theme.muted) else continue
    if not written.any(other => number.touches(other)) { written.push(number) }
  }

  written
}
