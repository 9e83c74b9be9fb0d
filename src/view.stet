// Lays out the screen.
import extra/term_ui as ui
import ./gaze { Lens }
import ./keys
import ./panorama
import ./picture { Medium, Picture }
import ./trek { Trek }

// This runs again after every key or timer, so it changes the state only inside a handler.
pub fn show(edit trek: Trek, medium: Medium) {
  ui.canvas((edit frame) => {
    var picture = Picture(frame)
    lens = Lens(trek.gaze, picture.width, picture.height)
    panorama.paint(edit picture, trek.range().ground, trek.scene, lens)
    picture.draw(edit frame, medium)
  })

  keys.handle(edit trek)
}
