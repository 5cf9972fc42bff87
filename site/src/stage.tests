import test_tabs { css, wait }
import ./artist { canvas, glance, is_inked, move_to, open_picture, open_studio, sweep }

with test_tabs

test "Space and the arrow keys draw one stroke, which ends if the focus leaves" {
  set_time_limit(120s)
  tab = open_studio()
  tab.click("Downpour")
  tab.focus(canvas())
  tab.key_down("space")
  for _ in 0..25 { tab.press("right") }
  tab.key_repeat("space")
  tab.press("tab")
  wait(15s)
  expect tab.has_text(css("figcaption"), "Everything went according to plan.")
  expect List.filled_by(12, step => F64(562 + 40 * step)).count(x => is_inked(tab, x, 370)) >= 6
  expect not is_inked(tab, 402, 298) and not is_inked(tab, 802, 450)
  tab.click("Undo")
  expect tab.is_disabled("Undo")
}

test "the page fits a phone, and the picture outlasts a change of size" {
  set_time_limit(120s)
  tab = open_studio()
  sweep(tab, 100, 1000, 300)
  wait(14s)
  before = glance(tab)
  tab.resize(320, 700)
  wait(500ms)
  expect not tab.overflows_horizontally(css("html"))
  tab.click("Tricks of the trade")
  expect tab.is_visible("The decoy.") and not tab.overflows_horizontally(css("dialog"))
  tab.click("Back to Titan")
  tab.resize(1280, 800)
  expect glance(tab) == before
}

test "random use never breaks the page" {
  set_time_limit(120s)
  open_studio().run_random_steps(30)
}

test "a keyboard stroke goes on from where it was when the mouse leaves" {
  set_time_limit(120s)
  tab = open_studio()
  tab.click("Downpour")
  tab.focus(canvas())
  move_to(tab, 1050, 550)
  tab.key_down("space")
  tab.hover(css("h1"))
  tab.press("left")
  tab.key_up("space")
  wait(15s)
  expect not List.filled_by(10, step => F64(482 + 32 * step)).any(x => is_inked(tab, x, 346))
}

// A full hollow's dot has a radius of 4.2, and area goes with rain.
test "each dot is painted at the size of its rain" {
  set_time_limit(120s)
  dots = [(10, u8(28), 1.4), (20, u8(113), 2.8), (30, u8(255), 4.2)]
  var levels = List.filled(21_000, u8(0))
  for (column, level, _) in dots { levels[10 * 140 + column] = level }
  tab = open_picture(levels)
  tab.resize(3800, 2600)
  wait(500ms)
  for (column, _, radius) in dots {
    x = F64(8 * column + 2)
    for side in [-1.0, 1.0] {
      expect is_inked(tab, x + side * (radius - 0.4), 42)
        and not is_inked(tab, x + side * (radius + 0.2), 42)
    }
  }
}
