import test_tabs { css, wait }
import ./artist { canvas, glance, is_inked, open_studio, sweep }

with test_tabs

test "Space and the arrow keys draw one stroke, which ends if the focus leaves" {
  set_time_limit(120s)
  tab = open_studio()
  tab.click("Downpour")
  tab.focus(canvas())
  tab.key_down("space")
  for _ in 0..25 { tab.press("right") }
  tab.key_repeat("space")
  tab.press("tab")
  wait(15s)
  expect tab.has_text(css("figcaption"), "Everything went according to plan.")
  expect List.filled_by(12, step => F64(562 + 40 * step)).count(x => is_inked(tab, x, 370)) >= 6
  expect not is_inked(tab, 402, 298) and not is_inked(tab, 802, 450)
  tab.click("Undo")
  expect tab.is_disabled("Undo")
}

test "the page fits a phone, and the picture outlasts a change of size" {
  set_time_limit(120s)
  tab = open_studio()
  sweep(tab, 100, 1000, 300)
  wait(14s)
  before = glance(tab)
  tab.resize(320, 700)
  wait(500ms)
  expect not tab.overflows_horizontally(css("html"))
  tab.click("Tricks of the trade")
  expect tab.is_visible("The decoy.") and not tab.overflows_horizontally(css("dialog"))
  tab.click("Back to Titan")
  tab.resize(1280, 800)
  expect glance(tab) == before
}

test "random use never breaks the page" {
  set_time_limit(120s)
  open_studio().run_random_steps(30)
}
