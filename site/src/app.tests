import test_tabs { wait }
import ./artist { canvas, is_inked, move_to, on_screen, open_studio, sweep }

with test_tabs

test "a stroke hangs for five seconds, and then lands where it was drawn" {
  tab = open_studio()
  sweep(tab, 100, 1000, 298)
  move_to(tab, 1000, 560)
  along = List.filled_by(22, step => F64(122 + 40 * step))
  wait(1s)
  expect along.count(x => is_inked(tab, x, 338)) <= 1
  wait(14s)
  expect along.count(x => is_inked(tab, x, 338)) >= 12
  expect not along.any(x => is_inked(tab, x, 170) or is_inked(tab, x, 426))
}
