import random
import test_tabs { BrowserTab, TestColor, css, wait }
import ./artist {
  Hand, canvas, color_at, drag, glance, is_inked, kept_world, move_to, open_studio, put_down, slide,
  sweep, take_up,
}
import ./rules/ground { center_of }

with test_tabs

test "Space and the arrow keys draw one stroke, which ends if the focus leaves" {
  set_time_limit(120s)
  tab = open_studio()
  tab.click("Downpour")
  tab.focus(canvas())
  tab.key_down("space")
  for _ in 0..25 { tab.press("right") }
  tab.key_repeat("space")
  tab.press("tab")
  wait(15s)
  expect tab.has_text(css("figcaption"), "Everything went according to plan.")
  expect List.filled_by(12, step => F64(562 + 40 * step)).count(x => is_inked(tab, x, 370)) >= 6
  expect not is_inked(tab, 402, 298) and not is_inked(tab, 802, 450)
  tab.click("Undo")
  expect tab.is_disabled("Undo")
}

test "the page fits a phone, and the picture outlasts a change of size" {
  set_time_limit(120s)
  tab = open_studio()
  sweep(tab, 100, 1000, 300)
  wait(14s)
  before = glance(tab)
  tab.resize(320, 700)
  wait(500ms)
  expect not tab.overflows_horizontally(css("html"))
  tab.click("Tricks of the trade")
  expect tab.is_visible("The decoy.") and not tab.overflows_horizontally(css("dialog"))
  tab.click("Back to Titan")
  tab.resize(1280, 800)
  expect glance(tab) == before
}

test "random use never breaks the page" {
  set_time_limit(120s)
  open_studio().run_random_steps(30)
}

test "a keyboard stroke goes on from where it was when the mouse leaves" {
  set_time_limit(120s)
  tab = open_studio()
  tab.click("Downpour")
  tab.focus(canvas())
  move_to(tab, 1050, 550)
  tab.key_down("space")
  tab.hover(css("h1"))
  tab.press("left")
  tab.key_up("space")
  wait(15s)
  expect not List.filled_by(10, step => F64(482 + 32 * step)).any(x => is_inked(tab, x, 346))
}

// The colors across a banana that's held over a point.
fn colors_around(tab: BrowserTab, x: F64, y: F64) -> List<TestColor> {
  wait(250ms)
  List.filled_by(30, step => color_at(tab, x + F64(step - 15), y + F64(step - 15)))
}

// The keys start from the middle, at (560, 300). An arrow goes 20, or 1 with Shift.
fn expect_keys_reach(x: Int, y: Int) {
  tab = open_studio()

  // In this window, a pixel is one unit.
  tab.resize(1600, 924)
  tab.click("Banana")
  tab.hover(css("h1"))
  tab.focus(canvas())
  for (distance, back, onward) in [(x - 560, "left", "right"), (y - 300, "up", "down")] {
    arrow = if distance < 0 { back } else { onward }
    for _ in 0..distance.abs() / 20 { tab.press(arrow) }
    for _ in 0..distance.abs() % 20 { tab.press("shift+{arrow}") }
  }

  by_keys = colors_around(tab, F64(x), F64(y))
  move_to(tab, F64(x), F64(y))
  expect by_keys == colors_around(tab, F64(x), F64(y)) and by_keys.any(color => color.r < 40)
}

test "the keyboard can aim between two of the arrows' steps" {
  set_time_limit(120s)
  expect_keys_reach(570, 300)
}

test "the keyboard can aim wherever the mouse can" {
  set_time_limit(120s)
  var rng = random.new(each(0..3))
  expect_keys_reach(20 + rng.below(1080), 20 + rng.below(560))
}

// Draws a Shower from (560, 300) to (760, 300) at 80 units a second, and then rests before lifting.
// Gives the levels that it leaves.
fn draw_carefully(hand: Hand, rest: Duration) -> List<u8> {
  tab = open_studio()
  put_down(tab, hand)
  wait(250ms)
  for x in 560..760 by 20 {
    slide(tab, hand, x, x + 20)
    wait(250ms)
  }

  wait(rest)
  tab.hide()
  kept_world(tab).ground.levels
}

test "a cloud drips only when it's held still, by a mouse, a finger or the keyboard" {
  set_time_limit(120s)
  hand = each(Hand.mouse, Hand.finger, Hand.keyboard)
  expect 75 <= (draw_carefully(hand, 0s).max() else 0) <= 100
  expect draw_carefully(hand, 6s).has(255)
}

test "a stroke that leaves the ground runs along its edge" {
  tab = open_studio()
  tab.click("Whistle")
  take_up(tab, "Downpour", 20)
  drag(tab, [(300.0, 100.0), (300.0, -100.0), (800.0, -100.0), (800.0, 100.0)])
  tab.hide()
  for hollow, level in kept_world(tab).ground.levels {
    center = center_of(hollow)
    if 300.0 <= center.x <= 800.0 and center.y <= 10.0 { expect level > 0 }
    if 340.0 <= center.x <= 760.0 and center.y > 40.0 { expect level == 0 }
  }
}
