// Two tabs that share one picture.
import json
import random
import test_tabs { BrowserTab, open_blank_tab, wait }
import ./artist {
  count_dark, count_dry, dab, dabs_kept, drop_banana, expect_stripe, falls_shown, is_blown,
  is_inked, kept_world, load_page, move_to, open_lake, open_page, open_studio, places, sweep,
}
import ./rules/keepsake { Keepsake }
import ./rules/scenes { wet_world }
import ./rules/vector { xy }

with test_tabs

test "a banana in a forgotten tab doesn't wipe out what was drawn in another" {
  set_time_limit(120s)
  (forgotten, tab) = (open_studio(), open_studio())
  dab(tab, places[0], 300)
  tab.close()
  drop_banana(forgotten, 380, 100)
  wait(2s)
  expect dabs_kept(forgotten) == [0]
}

test "two tabs keep each other's strokes, however their showers overlap" {
  set_time_limit(5m)
  var rng = random.new(each(0..4))
  tabs = [open_studio(), open_studio()]
  var turns = [0, 0, 1, 1]
  rng.shuffle(edit turns)
  for place, turn in turns {
    dab(tabs[turn], places[place], 300)
    wait([0s, 0s, 250ms, 5250ms][rng.below(4)])
  }

  wait(6s)
  expect dabs_kept(tabs[0]) == [0, 1, 2, 3]

  // Whatever Undo still reaches in one tab, it isn't the other's work.
  for _ in 0..2 { tabs[0].press("ctrl+z") }
  tabs[0].close()
  for place, turn in turns {
    if turn == 1 { expect dabs_kept(tabs[1]).has(place) }
  }
}

test "a tab that slept through another's save keeps both pictures" {
  set_time_limit(120s)
  (sleeper, other) = (open_studio(), load_page(open_blank_tab(browser: "other")))
  other.click("Undo")
  dab(other, places[0], 300)
  other.hide()
  sleeper.store(:local, "picture", other.stored(:local, "picture"), is_heard: false)
  dab(sleeper, places[3], 300)
  sleeper.hide()
  expect dabs_kept(sleeper) == [0, 3]
}

test "a stroke goes on while another tab's rain lands, and only its own part can be undone" {
  set_time_limit(120s)
  (tab, other) = (open_studio(), open_studio())
  dab(other, places[0], 300)
  move_to(tab, places[2], 300)
  tab.pointer_down()
  other.close()
  move_to(tab, places[3], 300)
  tab.pointer_up()
  tab.hide()
  expect dabs_kept(tab) == [0, 2, 3]
  tab.show()
  tab.click("Undo")
  tab.hide()
  expect dabs_kept(tab) == [0, 2]
}

test "drying reaches another tab" {
  set_time_limit(120s)
  (other, tab) = (open_lake(), open_lake())
  sweep(tab, 200, 800, 300)
  tab.close()
  wait(1s)
  expect count_dark((x, y) => is_inked(other, x, y)) < 8 and is_inked(other, 202, 98)
  expect_stripe(other, 200, 800, 0)
}

test "a tab that dries to Gray before it hears from another keeps both changes" {
  set_time_limit(120s)
  (theirs, merged) = each((75, 75), (20, 20), (230, 105))
  tab = open_lake(level: 200)
  tab.click("Gray")
  sweep(tab, 200, 800, 300)
  picture = json.encode(Keepsake.of(wet_world(1, level: u8(theirs))))
  tab.store(:local, "picture", picture, is_heard: false)
  tab.hide()
  levels = kept_world(tab).ground.levels
  expect levels.all(level => level == theirs or level == merged) and levels[0] == theirs
  expect levels.count(level => level == merged) > 3000
}

test "each tab has its own whistle, even as it takes in the other's rain" {
  set_time_limit(120s)
  (blown, other) = (open_studio(), open_studio())
  blown.click("Whistle")
  dab(blown, 200, 300)
  dab(other, 900, 300)
  wait(7s)
  expect is_blown(blown) and not is_blown(other)
  expect count_dry(blown, xy(200, 300), xy(200, 300), 90) == 0
  expect count_dry(blown, xy(900, 300), xy(900, 300), 90) > 0
}

// Puts one tab in front of the other, as a browser does.
fn switch(from: BrowserTab, to: BrowserTab) {
  from.hide()
  to.show()
}

test "Dry out can still be undone after a probe has tripped in another tab" {
  set_time_limit(120s)
  is_banana_first = each(true, false)
  first = open_studio()
  dab(first, 562, 298)
  wait(14s)
  puddles = kept_world(first).ground
  if is_banana_first { drop_banana(first, 100, 590) }
  first.hide()
  second = open_page()
  second.click("Dry out")
  switch(second, first)
  if not is_banana_first { drop_banana(first, 100, 590) }
  wait(4s)
  switch(first, second)
  expect kept_world(second).ground.is_dry() and falls_shown(second)[0] == "1 fall"
  expect second.is_enabled("Undo")

  second.click("Undo")
  switch(second, first)
  wait(1s)
  expect kept_world(first).ground == puddles
  expect List.filled_by(20, step => F64(482 + 8 * step)).any(x => is_inked(first, x, 298))
}

test "rain that lands in another tab ends the Undo of Dry out" {
  set_time_limit(120s)
  (first, second) = (open_studio(), open_studio())
  first.click("Whistle")
  dab(first, places[0], 298)
  wait(7s)
  second.click("Dry out")
  wait(1s)
  expect second.is_enabled("Undo")
  dab(first, 698, 298)
  wait(7s)
  expect is_inked(second, 698, 298) and dabs_kept(second) == [2] and second.is_disabled("Undo")
}

// None of these changes a puddle.
type Pastime = trip | trip_and_undo | trip_and_redo | trip_and_reload

test "whatever befalls the probes in another tab, each step here can be undone and redone" {
  set_time_limit(5m)
  pastime = each(Pastime.all)
  (tab, other) = (open_studio(), open_studio())
  tab.click("Whistle")
  for place in places[..2] {
    dab(tab, place, 300)
    tab.hide()
    tab.show()
  }

  both = kept_world(tab).ground
  tab.click("Undo")
  switch(tab, other)
  drop_banana(other, 100, 590)
  wait(3s)
  expect falls_shown(tab)[0] == "1 fall"
  if pastime is :trip_and_undo | :trip_and_redo { other.click("Undo") }
  wait(1s)
  if pastime == :trip_and_redo { other.click("Redo") }
  if pastime == :trip_and_reload { other.reload() }
  switch(other, tab)
  tab.click("Redo")
  wait(1s)
  expect kept_world(tab).ground == both
  for _ in 0..2 { tab.click("Undo") }
  wait(1s)
  expect kept_world(tab).ground.is_dry()
}

test "a stroke is still one step if a probe falls in another tab while it's being drawn" {
  set_time_limit(120s)
  (tab, other) = (open_studio(), open_studio())
  drop_banana(other, 100, 590)
  move_to(tab, places[2], 300)
  tab.pointer_down()
  wait(3s)
  move_to(tab, places[3], 300)
  tab.pointer_up()
  tab.click("Undo")
  tab.hide()
  expect kept_world(tab).ground.is_dry() and tab.is_disabled("Undo")
}
