fn word_at(column: Int, row: Int) -> Label { Label { text: "word", style: Style {}, column, row } }

// Where a word goes in rows 1 to 3 of a picture 10 columns wide, among other words.
fn place_of(column: Int, row: Int, others: [(Int, Int)]) -> (Int, Int)? {
  taken = others.map(other => word_at(other.0, other.1))
  label = try word_at(column, row).placed(Area { columns: 10, top: 1, rows: 4 }, taken)
  (label.column, label.row)
}

test "a label stays where it is if it can, and moves up or down before it moves sideways" {
  expect place_of(0, 2, [(5, 2), (0, 1)]) == (0, 2)
  expect place_of(0, 2, [(4, 2)]) == (0, 1)
  expect place_of(0, 2, [(0, 2), (0, 1)]) == (0, 3)
  expect place_of(0, 2, [(0, 2), (0, 1), (0, 3)]) == (5, 2)
  expect place_of(0, 2, [(3, 2), (3, 1), (3, 3)]) is none
}

test "a label may be cut by the picture's side, but isn't brought in from beside or below it" {
  expect place_of(-3, 2, []) == (-3, 2) and place_of(9, 2, []) == (9, 2)
  expect place_of(-4, 2, []) is none and place_of(10, 2, []) is none
  expect place_of(0, 4, []) is none
}

test "a label keeps clear of a reserved cell, with a gap" {
  (column, row) = each((1, 2), (2, 1), (7, 1), (8, 2))
  area = Area { columns: 10, top: 1, rows: 4, reserved: [(column, 2)] }
  expect word_at(3, 2).placed(area, []) == word_at(3, row)
}

test "among equals, a label that has to move doesn't take the place of one that needn't" {
  (wanted, area) = ([word_at(0, 2), word_at(0, 1)], Area { columns: 10, top: 1, rows: 4 })
  expect placed_as_equals(wanted, area, [word_at(0, 2)]) == [word_at(0, 1), word_at(0, 3)]
}

// Where a word goes from column 3 of row 2, among marks.
fn place_among(places: [(Int, Int)]) -> (Int, Int)? {
  marks = places.map(((column, row)) => Label { ..word_at(column, row), text: "+" })
  shown = moved_from_under([word_at(3, 2)], Area { columns: 10, top: 1, rows: 5 }, marks)
  shown.first().map(label => (label.column, label.row))
}

test "a label moves only from under a mark, and then to the nearest clear place, any way round" {
  expect place_among([(2, 2), (7, 2)]) == (3, 2)
  expect place_among([(6, 2)]) == (3, 1)
  expect place_among([(6, 2), (4, 1)]) == (3, 3)
  expect place_among([(6, 2), (4, 1), (4, 3)]) == (1, 2)
  expect place_among([(4, 1), (4, 2), (4, 3), (4, 4)]) == (6, 2)
  expect place_among([(3, 1), (3, 2), (3, 3), (3, 4), (8, 1), (8, 2), (8, 3), (8, 4)]) is none
}
