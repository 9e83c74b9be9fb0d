// The part of the screen that shows the view from the pass.
import extra/tui { Frame }
import ./gaze { Lens }
import ./panorama
import ./picture { Medium, Picture }
import ./trek { Trek }

pub fn draw(edit frame: Frame, trek: Trek, medium: Medium) {
  var picture = Picture(frame)
  lens = Lens(trek.gaze, picture.width, picture.height)
  panorama.paint(edit picture, trek.range().ground, trek.scene, lens)
  picture.draw(edit frame, medium)
}
