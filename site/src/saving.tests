// The picture is kept from one visit to the next.
import test_tabs { open_blank_tab, wait }
import ./artist {
  dab, dabs_kept, falls_shown, glance, is_inked, open_page, open_studio, places, sweep,
}

with test_tabs

test "Undo and Redo restore every hollow of the picture that's kept" {
  set_time_limit(120s)
  tab = open_studio()
  sweep(tab, 100, 1000, 200)
  wait(7s)
  first = tab.stored(:local, "picture")
  sweep(tab, 1000, 100, 300)
  wait(14s)
  second = tab.stored(:local, "picture")
  expect second != first

  tab.click("Undo")
  wait(1s)
  expect tab.stored(:local, "picture") == first
  wait(10s)
  tab.click("Redo")
  wait(1s)
  expect tab.stored(:local, "picture") == second
}

test "the picture outlasts a reload, even with an idle tab open" {
  set_time_limit(120s)
  _ = open_studio()
  tab = open_studio()
  sweep(tab, 100, 1000, 300)
  wait(14s)

  // The first 40 colors are of the sky, where the probes may have turned round.
  (colors, falls) = (glance(tab), falls_shown(tab))
  tab.reload()
  expect glance(tab)[40..] == colors[40..] and falls_shown(tab) == falls
  expect tab.is_enabled("Dry out") and tab.is_disabled("Undo")
}

test "a stroke outlasts a reload that comes before it has landed" {
  set_time_limit(120s)
  tab = open_studio()
  sweep(tab, 100, 1000, 298)
  wait(3s)
  tab.reload()
  wait(4s)
  expect List.filled_by(22, step => F64(122 + 40 * step)).count(x => is_inked(tab, x, 338)) >= 12
}

type Exit = reload | close | hide

test "every stroke that wasn't undone is kept, however and whenever the artist leaves" {
  set_time_limit(5m)
  exit = each(Exit.reload, Exit.close, Exit.hide)
  (pause, is_undone) = each((0s, false), (4750ms, false), (0s, true), (7s, true))
  (witness, tab) = (open_blank_tab(), open_studio())
  dab(tab, places[0], 300)
  wait(1s)
  dab(tab, places[3], 300)
  wait(pause)
  if is_undone { tab.click("Undo") }
  match exit {
    :reload => tab.reload()
    :close => tab.close()

    // A phone may discard a hidden tab without telling it.
    :hide => tab.hide()
  }

  expected: List<Int> = if is_undone { [0] } else { [0, 3] }
  expect dabs_kept(witness) == expected
}

test "a picture that couldn't be saved is kept once there's room" {
  set_time_limit(120s)
  tab = open_page()
  tab.click("Undo")
  tab.set_storage_full(true)
  dab(tab, places[0], 300)
  wait(7s)
  expect tab.stored(:local, "picture") is none and tab.is_enabled("Undo")
  tab.click("Dismiss")
  wait(1s)
  expect not tab.is_visible("Dismiss")
  tab.set_storage_full(false)
  tab.reload()
  expect dabs_kept(tab) == [0]
}
