// A first visit: the stroke that draws itself, and the README's first picture.
import test_tabs { css, wait }
import ./artist {
  dab, drop_banana, falls_shown, in_photograph, is_inked, kept_world, move_to, open_page,
  saved_picture, take_up,
}
import ./photograph { Photograph }

with test_tabs

test "a first visit opens with a stroke that ignores the pointer, and can be undone" {
  set_time_limit(120s)
  tab = open_page()
  move_to(tab, 1098, 578)
  wait(14s)
  tab.hover(css("h1"))
  wait(250ms)
  expect not is_inked(tab, 1098, 578) and not falls_shown(tab).has("0 falls")
  expect tab.is_enabled("Dry out")
  tab.click("Undo")
  expect tab.is_disabled("Dry out")
}

test "the opening stroke is one even coat" {
  tab = open_page()
  wait(2s)
  tab.hide()
  expect 75 <= (kept_world(tab).ground.levels.max() else 0) <= 100
}

test "the README's steps save a front page with the Major's silhouette in it" {
  set_time_limit(120s)
  tab = open_page()
  wait(each(1s, 15s))
  tab.click("Undo")
  tab.click("Whistle")
  drop_banana(tab, 560, 300)
  wait(each(2s, 12s))
  take_up(tab, "Downpour", 130)
  dab(tab, 560, 270)
  wait(10s)
  expect tab.has_text(css("figcaption"), "Perfect discipline")
  tab.click("Make the front page")
  photograph = Photograph(saved_picture(tab))

  // His body is under his hips, and the black disc is on both sides of him.
  reds = [(562, 282), (474, 218), (650, 218)].map(((x, y)) => {
    (across, down) = in_photograph(x, y)
    photograph.red_at(across, down)
  })

  expect reds[0] > 240 and reds[1] < 40 and reds[2] < 40
}
