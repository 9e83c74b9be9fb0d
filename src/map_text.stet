// What makes way for what, among the text on the map.
import ./labels { Area, Label, share_no_cell }

// Each label is where it would be if it had the map to itself.
pub data MapText {
  summits: List<Label>,
  marker: Label,
  truth: Label?,
  peak_lettering: List<Label>,
  arm_numbers: List<Label>,
  pass_letters: List<Label>,
}

// The ▲s, the + and the @ stand for places, so they make way for nothing. Each is drawn over those
// before it.
fn MapText.marks(self) -> List<Label> {
  if @truth is some(truth) { @summits + [@marker, truth] } else { @summits + [@marker] }
}

// The labels in their places, in the order that they're drawn. The route's letters make way for
// everything.
pub fn MapText.arranged(self, area: Area) -> List<Label> {
  // All other text is just where it would be with no route, and no letter touches any of it.
  spec kept = @without_route(area)
  claim result.size >= kept.size and result[..kept.size] == kept
  claim every letter in result[kept.size..] {
    every other in kept { not letter.touches(other) }
  }

  others = @without_route(area)
  others + labels.placed_as_equals(@pass_letters, area, others)
}

fn MapText.without_route(self, area: Area) -> List<Label> {
  // Every mark stays where it is, and no other text is left under one.
  spec marks = @marks()
  claim result.size >= marks.size and result[..marks.size] == marks
  claim every label in result[marks.size..] {
    every mark in marks { share_no_cell(label, mark) }
  }

  // An arm's number makes way for the peaks and the +. It takes no notice of the @ here, so that a
  // guess moves only what the @ covers.
  arms = labels.placed_in_order(@arm_numbers, area, @summits + @peak_lettering + [@marker])

  // Any number or name makes way for a mark that would cover it.
  @marks() + labels.moved_from_under(@peak_lettering + arms, area, @marks())
}
