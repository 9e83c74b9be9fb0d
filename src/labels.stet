// Text that's written over a picture, and how it keeps out of other text's way. Each of these is
// given the text to make way for, and never moves that:
// - `Label.placed` is for one label.
// - `placed_in_order` is for several, where each makes way for those before it.
// - `placed_as_equals` is for several, where none should push another from its place.
// - `moved_from_under` is for labels that leave their places only if they'd be covered.
import extra/tui { Frame, Style }

// `column` is where the text begins, which may be outside the picture.
pub data Label { text: Text, style: Style, column: Int, row: Int }

fn Label.end(self) -> Int { @column + @text.char_count() }

// Labels need a gap between them, or a 1 and a 3 would read as 13.
pub fn Label.touches(self, other: Label) -> Bool {
  @row == other.row and @column <= other.end() and other.column <= @end()
}

// The part of a picture where a label may go, which is its rows from `top` down. Labels keep clear
// of the `reserved` columns and rows as they do of each other.
pub data Area { columns: Size, top: Int, rows: Size, reserved: List<(Int, Int)> = [] }

fn Area.is_reserved_near(self, label: Label) -> Bool {
  @reserved.any(((column, row)) => row == label.row and label.column - 1 <= column <= label.end())
}

// Finds a place for one label that's clear of the `others`. Its column shows its bearing, so it
// moves sideways only if no row is free. It's none if there's no room, or if the label is beside or
// below the picture.
pub fn Label.placed(self, area: Area, others: [Label]) -> Label? {
  claim if result is some(label) {
    area.top <= label.row < area.rows and every other in others { not label.touches(other) }
  }

  if @end() <= 0 or @column >= area.columns or @row >= area.rows { return none }

  @best_place(:same_column, area, others)
}

// A label that has no place is left out.
pub fn placed_in_order(wanted: [Label], area: Area, others: [Label]) -> List<Label> {
  claim every label in result {
    every other in others { not label.touches(other) }
  }

  var shown = List<Label>(), taken = copy others
  for label in wanted {
    placed = label.placed(area, taken) else continue
    shown.push(placed)
    taken.push(placed)
  }

  shown
}

// Those that are clear already go first, so that one which has to move doesn't take their places.
pub fn placed_as_equals(wanted: [Label], area: Area, others: [Label]) -> List<Label> {
  claim every label in result {
    every other in others { not label.touches(other) }
  }

  placed_in_order(
    wanted.sorted_by(label => others.any(other => label.touches(other))),
    area,
    others,
  )
}

// A label may stay right beside a mark. One that a mark would cover goes to the nearest clear
// place, whichever way that is, or is left out if there's none.
pub fn moved_from_under(wanted: [Label], area: Area, marks: [Label]) -> List<Label> {
  claim every label in wanted { label.is_under(marks) or result.has(label) }
  claim every label in result {
    every mark in marks { share_no_cell(label, mark) }
  }

  var shown = wanted.filter(label => not label.is_under(marks))
  var taken = marks + shown
  for label in wanted.filter(label => label.is_under(marks)) {
    moved = label.best_place(:shortest_move, area, taken) else continue
    shown.push(moved)
    taken.push(moved)
  }

  shown
}

pub spec fn share_no_cell(one: Label, other: Label) -> Bool {
  one.row != other.row or one.end() <= other.column or other.end() <= one.column
}

fn Label.is_under(self, marks: [Label]) -> Bool {
  marks.any(mark => @row == mark.row and @column < mark.end() and mark.column < @end())
}

// What a label looks for, when it has to move.
type Preference = same_column | shortest_move

fn Preference.cost(self, across: Int, down: Int) -> Int {
  match self {
    :same_column => across.abs()
    // A row is as tall as two columns are wide.
    :shortest_move => across * across + 4 * down * down
  }
}

// The clear place that costs least. Places are tried from the label's own outward, a column at a
// time, and the first wins a tie.
fn Label.best_place(self, preference: Preference, area: Area, others: [Label]) -> Label? {
  claim if result is some(label) {
    area.top <= label.row < area.rows and every other in others { not label.touches(other) }
  }

  var best: Label? = none, least = Int.max_value()
  for column_step in 0..2 * area.columns {
    across = outward(column_step)
    if preference.cost(across, 0) >= least { break }

    // To keep its column, a label may stay partly outside the picture.
    may_be_cut = preference is :same_column and across == 0
    for row_step in 0..2 * area.rows {
      down = outward(row_step)
      cost = preference.cost(across, down)
      if cost >= least { break }

      label = Label { ..self, column: @column + across, row: @row + down }
      is_inside = area.top <= label.row < area.rows
        and (may_be_cut or (0 <= label.column and label.end() <= area.columns))
      if is_inside
          and not area.is_reserved_near(label)
          and not others.any(other => label.touches(other)) {
        (best, least) = (label, cost)
      }
    }
  }

  best
}

pub fn draw(edit frame: Frame, written: [Label]) {
  for label in written { frame.put(label.column, label.row, label.text, label.style) }
}

// Counts 0, -1, 1, -2, 2 and so on.
fn outward(step: Size) -> Int {
  if step % 2 == 0 { step / 2 } else { -(step + 1) / 2 }
}
