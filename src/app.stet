// A trek, and the state of the interface around it.
import ./blocks { Layer }
import ./gaze { Gaze }
import ./sheet { Sheet, Subject }
import ./trek { Trek }

// What the arrow keys move, which also gets most of the screen. The sketch has the gaze that it was
// opened with.
pub type Focus = skyline | map | sketch(Gaze)

// A box of text over the screen, which takes the keys until it's closed.
pub type Card = help | leaving | summary

// The seeds that the game chooses are below this, so that they're easy to pass on.
const seed_limit = 1_000_000

pub fn fresh_seed() -> Int { Random.below(seed_limit) }

// How many more beats of the clock the mist takes to lift.
pub type Mist = Int where 0 <= it <= full_mist

pub const full_mist = 30

pub data App {
  trek: Trek,
  focus: Focus = :skyline,
  card: Card? = none,
  mist: Mist = full_mist,
  // The sketch's sheet takes too long to paint again for each key.
  last_sheet: Frozen<Sheet>? = none,
}

pub fn App.new(seed: Int) -> App { App { trek: Trek(seed) } }

// How much of the mist is left, from 1 down to 0.
pub fn App.mist_share(self) -> F64 { F64(@mist) / F64(full_mist) }

// Where the pictures are, as any card is a dialog over them.
pub fn App.layer(self) -> Layer {
  if @card is none { :in_front } else { :behind_dialog }
}

pub fn App.toggle_map(edit self) {
  @move_focus(if @focus is :map { :skyline } else { :map })
}

pub fn App.toggle_sketch(edit self) {
  @move_focus(if @focus is :sketch(_) { :skyline } else { :sketch(@trek.gaze) })
}

fn App.move_focus(edit self, focus: Focus) {
  claim @trek.differs_only_in_looking(old @trek)

  if @focus is :sketch(opened) { @trek.resume(opened) }
  @focus = focus
}

// An app's ground never changes, since a new trek is a new app.
pub fn App.sheet(edit self, subject: Subject) -> Frozen<Sheet> {
  claim result.subject == subject

  if @last_sheet is some(last) and last.subject == subject { return last }

  painted = Frozen.of(Sheet(@trek.range().ground, subject))
  @last_sheet = painted
  painted
}

pub fn App.mark_guess(edit self) {
  if @focus is :map and not @trek.has_guessed {
    @trek.mark_guess()
    @focus = :skyline
  }
}

pub fn App.go_on(edit self) {
  match @trek.stage() {
    :lost => {}
    :found => {
      @trek.walk_on()
      @focus = :skyline
      @mist = full_mist
    }
    :finished => @card = :summary
  }
}

pub fn App.start_another_trek(edit self) {
  // The new seed is drawn by lot, and is never the one that she has just walked.
  claim @trek.seed != old @trek.seed and 0 <= @trek.seed < seed_limit
  claim any Random.below(limit) returned drawn { limit == seed_limit and drawn == @trek.seed }

  var seed = fresh_seed()
  while seed == @trek.seed { seed = fresh_seed() }
  self = App(seed)
}
