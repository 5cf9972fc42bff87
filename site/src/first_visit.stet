// What the page does when there's no picture to reopen.
import ./rules/cloud { Cloud }
import ./rules/opening
import ./studio

pub fn begin_opening_stroke() {
  if Window.matches_media("(prefers-reduced-motion: reduce)") { return }
  studio.begin_stroke(:opening(Cloud(opening.brush, 0, studio.new_seed())))
}
