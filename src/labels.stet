// Text that's written over the view or the map, and how it keeps out of other text's way.
import extra/tui { Frame, Style }

// `column` is where the text begins, which may be outside the picture. A fixed label marks a place,
// so it can't move aside.
pub data Label { text: Text, style: Style, column: Int, row: Int, is_fixed: Bool = false }

fn Label.end(self) -> Int { @column + @text.char_count() }

// Labels need a gap between them, or a 1 and a 3 would read as 13.
pub fn Label.touches(self, other: Label) -> Bool {
  @row == other.row and @column <= other.end() and other.column <= @end()
}

// The part of a picture where a label may go, which is its rows from `top` down. Labels keep clear
// of the `reserved` columns and rows as they do of each other.
pub data Area { columns: Size, top: Int, rows: Size, reserved: List<(Int, Int)> = [] }

fn Area.is_reserved_near(self, label: Label) -> Bool {
  @reserved.any(((column, row)) => row == label.row and label.column - 1 <= column <= label.end())
}

// Finds a place for one label that's clear of the `others`. Its column shows its bearing, so it
// moves sideways only if no row is free. It's none if there's no room, or if the label is beside or
// below the picture.
pub fn Label.placed(self, area: Area, others: [Label]) -> Label? {
  claim if result is some(label) {
    area.top <= label.row < area.rows and every other in others { not label.touches(other) }
  }

  if @end() <= 0 or @column >= area.columns or @row >= area.rows { return none }

  @best_place(:same_column, area, others)
}

// Adds a label in the nearest place that's clear of the others, if it has one.
pub fn fit_in(edit written: List<Label>, label: Label, area: Area) {
  if label.placed(area, written) is some(placed) { written.push(placed) }
}

// Adds several labels. Those that are clear already go first, so that one which has to move doesn't
// push another from its place.
pub fn fit_all_in(edit written: List<Label>, wanted: [Label], area: Area) {
  // What was written stays where it is, and nothing that's added touches it.
  spec kept = (old written).size
  claim written.size >= kept and written[..kept] == old written
  claim every added in written[kept..] {
    every other in old written { not added.touches(other) }
  }

  in_order = wanted.sorted_by(label => written.any(other => label.touches(other)))
  for label in in_order { fit_in(edit written, label, area) }
}

// Each label that a fixed one would cover goes to the nearest clear place, if there's room.
pub fn uncovered(written: [Label], area: Area) -> List<Label> {
  claim every label in written { label.is_covered(written) or result.has(label) }

  // No mark is in any cell of a label that could have moved.
  claim every label in result {
    every mark in written {
      if mark.is_fixed and not label.is_fixed and mark.row == label.row {
        mark.end() <= label.column or label.end() <= mark.column
      }
    }
  }

  var shown = written.filter(label => not label.is_covered(written))
  for label in written.filter(label => label.is_covered(written)) {
    if label.best_place(:shortest_move, area, shown) is some(moved) { shown.push(moved) }
  }

  shown
}

fn Label.is_covered(self, written: [Label]) -> Bool {
  not @is_fixed and written.any(other => {
    other.is_fixed and @row == other.row and @column < other.end() and other.column < @end()
  })
}

// What a label looks for, when it has to move.
type Preference = same_column | shortest_move

fn Preference.cost(self, across: Int, down: Int) -> Int {
  match self {
    :same_column => across.abs()
    // A row is as tall as two columns are wide.
    :shortest_move => across * across + 4 * down * down
  }
}

// The clear place that costs least. Places are tried from the label's own outward, a column at a
// time, and the first wins a tie.
fn Label.best_place(self, preference: Preference, area: Area, others: [Label]) -> Label? {
  claim if result is some(label) {
    area.top <= label.row < area.rows and every other in others { not label.touches(other) }
  }

  var best: Label? = none, least = Int.max_value()
  for column_step in 0..2 * area.columns {
    across = outward(column_step)
    if preference.cost(across, 0) >= least { break }

    // To keep its column, a label may stay partly outside the picture.
    may_be_cut = preference is :same_column and across == 0
    for row_step in 0..2 * area.rows {
      down = outward(row_step)
      cost = preference.cost(across, down)
      if cost >= least { break }

      label = Label { ..self, column: @column + across, row: @row + down }
      is_inside = area.top <= label.row < area.rows
        and (may_be_cut or (0 <= label.column and label.end() <= area.columns))
      if is_inside
          and not area.is_reserved_near(label)
          and not others.any(other => label.touches(other)) {
        (best, least) = (label, cost)
      }
    }
  }

  best
}

pub fn draw(edit frame: Frame, written: [Label]) {
  for label in written { frame.put(label.column, label.row, label.text, label.style) }
}

// Counts 0, -1, 1, -2, 2 and so on.
fn outward(step: Size) -> Int {
  if step % 2 == 0 { step / 2 } else { -(step + 1) / 2 }
}
