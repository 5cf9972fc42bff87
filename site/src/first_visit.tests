// The stroke that draws itself on a first visit.
import test_tabs { css, wait }
import ./artist { falls_shown, is_inked, kept_world, move_to, open_page }

with test_tabs

test "a first visit opens with a stroke that ignores the pointer, and can be undone" {
  set_time_limit(120s)
  tab = open_page()
  move_to(tab, 1098, 578)
  wait(14s)
  tab.hover(css("h1"))
  wait(250ms)
  expect not is_inked(tab, 1098, 578) and not falls_shown(tab).has("0 falls")
  expect tab.is_enabled("Dry out")
  tab.click("Undo")
  expect tab.is_disabled("Dry out")
}

test "the opening stroke is one even coat" {
  tab = open_page()
  wait(2s)
  tab.hide()
  expect 75 <= (kept_world(tab).ground.levels.max() else 0) <= 100
}
