// A trek, and the state of the interface around it.
import ./trek { Trek }

// What the arrow keys move, which also gets most of the screen.
pub type Focus = skyline | map

pub data App { trek: Trek, focus: Focus = :skyline }

pub fn App.new(seed: Int) -> App { App { trek: Trek(seed) } }

pub fn App.switch_focus(edit self) {
  @focus = if @focus is :map { :skyline } else { :map }
}

pub fn App.mark_guess(edit self) {
  if @focus is :map and not @trek.has_guessed {
    @trek.mark_guess()
    @focus = :skyline
  }
}
