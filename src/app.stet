// A trek, and the state of the interface around it.
import random
import ./trek { Trek }

// What the arrow keys move, which also gets most of the screen.
pub type Focus = skyline | map | sketch

// A box of text over the screen, which takes the keys until it's closed.
pub type Card = help | leaving | summary

// The seeds that the game chooses are below this, so that they're easy to pass on.
pub const seed_limit = 1_000_000

// How many more beats of the clock the mist takes to lift.
pub type Mist = Int where 0 <= it <= full_mist

pub const full_mist = 30

pub data App { trek: Trek, focus: Focus = :skyline, card: Card? = none, mist: Mist = full_mist }

pub fn App.new(seed: Int) -> App { App { trek: Trek(seed) } }

pub fn App.toggle_map(edit self) {
  @focus = if @focus is :map { :skyline } else { :map }
}

pub fn App.toggle_sketch(edit self) {
  @focus = if @focus is :sketch { :skyline } else { :sketch }
}

pub fn App.mark_guess(edit self) {
  if @focus is :map and not @trek.has_guessed {
    @trek.mark_guess()
    @focus = :skyline
  }
}

pub fn App.go_on(edit self) {
  match @trek.stage() {
    :lost => {}
    :found => {
      @trek.walk_on()
      @focus = :skyline
      @mist = full_mist
    }
    :finished => @card = :summary
  }
}

pub fn App.start_another_trek(edit self) {
  var rng = random.new(@trek.seed)
  self = App(rng.below(seed_limit))
}
