import random
import test_tabs { BrowserTab, css, open_blank_tab, wait }
import ./artist {
  dab, drop_banana, falls_shown, glance, is_inked, kept_world, load_page, move_to, open_page,
  open_studio, sweep,
}
import ./rules/ground { center_of }

with test_tabs

test "a first visit opens with a stroke that ignores the pointer, and can be undone" {
  set_time_limit(120s)
  tab = open_page()
  move_to(tab, 1098, 578)
  wait(14s)
  tab.hover(css("h1"))
  wait(250ms)
  expect not is_inked(tab, 1098, 578) and not falls_shown(tab).has("0 falls")
  expect tab.is_enabled("Dry out")
  tab.click("Undo")
  expect tab.is_disabled("Dry out")
}

test "the opening stroke is one even coat" {
  tab = open_page()
  wait(2s)
  tab.hide()
  expect 75 <= (kept_world(tab).ground.levels.max() else 0) <= 100
}

test "Undo and Redo restore every hollow of the picture that's kept" {
  set_time_limit(120s)
  tab = open_studio()
  sweep(tab, 100, 1000, 200)
  wait(7s)
  first = tab.stored(:local, "picture")
  sweep(tab, 1000, 100, 300)
  wait(14s)
  second = tab.stored(:local, "picture")
  expect second != first

  tab.click("Undo")
  wait(1s)
  expect tab.stored(:local, "picture") == first
  wait(10s)
  tab.click("Redo")
  wait(1s)
  expect tab.stored(:local, "picture") == second
}

test "the picture outlasts a reload, even with an idle tab open" {
  set_time_limit(120s)
  _ = open_studio()
  tab = open_studio()
  sweep(tab, 100, 1000, 300)
  wait(14s)

  // The first 40 colors are of the sky, where the probes may have turned round.
  (colors, falls) = (glance(tab), falls_shown(tab))
  tab.reload()
  expect glance(tab)[40..] == colors[40..] and falls_shown(tab) == falls
  expect tab.is_enabled("Dry out") and tab.is_disabled("Undo")
}

test "a stroke outlasts a reload that comes before it has landed" {
  set_time_limit(120s)
  tab = open_studio()
  sweep(tab, 100, 1000, 298)
  wait(3s)
  tab.reload()
  wait(4s)
  expect List.filled_by(22, step => F64(122 + 40 * step)).count(x => is_inked(tab, x, 338)) >= 12
}

// Dabs at these places are too far apart to touch.
const places = [140.0, 420.0, 700.0, 980.0]

// The places at which the next visit would find a dab. The probes never keep all of one dry.
fn dabs_kept(tab: BrowserTab) -> List<Int> {
  var puddles = [0; 4]
  for hollow, level in kept_world(tab).ground.levels {
    if level > 0 { puddles[center_of(hollow).x.to_int_clamped() / 280] += 1 }
  }

  [0, 1, 2, 3].filter(place => puddles[place] > 0)
}

type Exit = reload | close | hide

test "every stroke that wasn't undone is kept, however and whenever the artist leaves" {
  set_time_limit(5m)
  exit = each(Exit.reload, Exit.close, Exit.hide)
  (pause, is_undone) = each((0s, false), (4750ms, false), (0s, true), (7s, true))
  (witness, tab) = (open_blank_tab(), open_studio())
  dab(tab, places[0], 300)
  wait(1s)
  dab(tab, places[3], 300)
  wait(pause)
  if is_undone { tab.click("Undo") }
  match exit {
    :reload => tab.reload()
    :close => tab.close()

    // A phone may discard a hidden tab without telling it.
    :hide => tab.hide()
  }

  expected: List<Int> = if is_undone { [0] } else { [0, 3] }
  expect dabs_kept(witness) == expected
}

test "a banana in a forgotten tab doesn't wipe out what was drawn in another" {
  set_time_limit(120s)
  (forgotten, tab) = (open_studio(), open_studio())
  dab(tab, places[0], 300)
  tab.close()
  drop_banana(forgotten, 380, 100)
  wait(2s)
  expect dabs_kept(forgotten) == [0]
}

test "two tabs keep each other's strokes, however their showers overlap" {
  set_time_limit(5m)
  var rng = random.new(each(0..4))
  tabs = [open_studio(), open_studio()]
  var turns = [0, 0, 1, 1]
  rng.shuffle(edit turns)
  for place, turn in turns {
    dab(tabs[turn], places[place], 300)
    wait([0s, 0s, 250ms, 5250ms][rng.below(4)])
  }

  wait(6s)
  expect dabs_kept(tabs[0]) == [0, 1, 2, 3]

  // Whatever Undo still reaches in one tab, it isn't the other's work.
  for _ in 0..2 { tabs[0].press("ctrl+z") }
  tabs[0].close()
  for place, turn in turns {
    if turn == 1 { expect dabs_kept(tabs[1]).has(place) }
  }
}

test "a tab that slept through another's save keeps both pictures" {
  set_time_limit(120s)
  (sleeper, other) = (open_studio(), load_page(open_blank_tab(browser: "other")))
  other.click("Undo")
  dab(other, places[0], 300)
  other.hide()
  sleeper.store(:local, "picture", other.stored(:local, "picture"), is_heard: false)
  dab(sleeper, places[3], 300)
  sleeper.hide()
  expect dabs_kept(sleeper) == [0, 3]
}

test "a stroke goes on while another tab's rain lands, and only its own part can be undone" {
  set_time_limit(120s)
  (tab, other) = (open_studio(), open_studio())
  dab(other, places[0], 300)
  move_to(tab, places[2], 300)
  tab.pointer_down()
  other.close()
  move_to(tab, places[3], 300)
  tab.pointer_up()
  tab.hide()
  expect dabs_kept(tab) == [0, 2, 3]
  tab.show()
  tab.click("Undo")
  tab.hide()
  expect dabs_kept(tab) == [0, 2]
}

test "a picture that couldn't be saved is kept once there's room" {
  set_time_limit(120s)
  tab = open_page()
  tab.click("Undo")
  tab.set_storage_full(true)
  dab(tab, places[0], 300)
  wait(7s)
  expect tab.stored(:local, "picture") is none and tab.is_enabled("Undo")
  tab.click("Dismiss")
  wait(1s)
  expect not tab.is_visible("Dismiss")
  tab.set_storage_full(false)
  tab.reload()
  expect dabs_kept(tab) == [0]
}

// Puts one tab in front of the other, as a browser does.
fn switch(from: BrowserTab, to: BrowserTab) {
  from.hide()
  to.show()
}

test "Dry out can still be undone after a probe has tripped in another tab" {
  set_time_limit(120s)
  is_banana_first = each(true, false)
  first = open_studio()
  dab(first, 562, 298)
  wait(14s)
  puddles = kept_world(first).ground
  if is_banana_first { drop_banana(first, 100, 590) }
  first.hide()
  second = open_page()
  second.click("Dry out")
  switch(second, first)
  if not is_banana_first { drop_banana(first, 100, 590) }
  wait(4s)
  switch(first, second)
  expect kept_world(second).ground.is_dry() and falls_shown(second)[0] == "1 fall"
  expect second.is_enabled("Undo")

  second.click("Undo")
  switch(second, first)
  wait(1s)
  expect kept_world(first).ground == puddles
  expect List.filled_by(20, step => F64(482 + 8 * step)).any(x => is_inked(first, x, 298))
}

test "rain that lands in another tab ends the Undo of Dry out" {
  set_time_limit(120s)
  (first, second) = (open_studio(), open_studio())
  first.click("Whistle")
  dab(first, places[0], 298)
  wait(7s)
  second.click("Dry out")
  wait(1s)
  expect second.is_enabled("Undo")
  dab(first, 698, 298)
  wait(7s)
  expect is_inked(second, 698, 298) and dabs_kept(second) == [2] and second.is_disabled("Undo")
}

// None of these changes a puddle.
type Pastime = trip | trip_and_undo | trip_and_redo | trip_and_reload

test "whatever befalls the probes in another tab, each step here can be undone and redone" {
  set_time_limit(5m)
  pastime = each(Pastime.all)
  (tab, other) = (open_studio(), open_studio())
  tab.click("Whistle")
  for place in places[..2] {
    dab(tab, place, 300)
    tab.hide()
    tab.show()
  }

  both = kept_world(tab).ground
  tab.click("Undo")
  switch(tab, other)
  drop_banana(other, 100, 590)
  wait(3s)
  expect falls_shown(tab)[0] == "1 fall"
  if pastime is :trip_and_undo | :trip_and_redo { other.click("Undo") }
  wait(1s)
  if pastime == :trip_and_redo { other.click("Redo") }
  if pastime == :trip_and_reload { other.reload() }
  switch(other, tab)
  tab.click("Redo")
  wait(1s)
  expect kept_world(tab).ground == both
  for _ in 0..2 { tab.click("Undo") }
  wait(1s)
  expect kept_world(tab).ground.is_dry()
}

test "a stroke is still one step if a probe falls in another tab while it's being drawn" {
  set_time_limit(120s)
  (tab, other) = (open_studio(), open_studio())
  drop_banana(other, 100, 590)
  move_to(tab, places[2], 300)
  tab.pointer_down()
  wait(3s)
  move_to(tab, places[3], 300)
  tab.pointer_up()
  tab.click("Undo")
  tab.hide()
  expect kept_world(tab).ground.is_dry() and tab.is_disabled("Undo")
}
