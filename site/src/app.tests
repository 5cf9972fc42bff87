import test_tabs { BrowserTab, css, wait }
import ./artist {
  canvas, color_at, dab, drop_banana, glance, is_inked, move_to, on_screen, open_studio, sweep,
  take_up,
}

with test_tabs

test "a stroke hangs for five seconds, and then lands where it was drawn" {
  tab = open_studio()
  sweep(tab, 100, 1000, 298)
  move_to(tab, 1000, 560)
  along = List.filled_by(22, step => F64(122 + 40 * step))
  wait(1s)
  expect along.count(x => is_inked(tab, x, 338)) <= 1
  wait(14s)
  expect along.count(x => is_inked(tab, x, 338)) >= 12
  expect not along.any(x => is_inked(tab, x, 170) or is_inked(tab, x, 426))
}

test "Undo plays a stroke backward to the picture before it, and Redo brings it back" {
  set_time_limit(120s)
  tab = open_studio()
  expect tab.is_disabled("Undo") and tab.is_disabled("Redo") and tab.is_disabled("Dry out")
  sweep(tab, 100, 1000, 200)
  wait(14s)
  first = glance(tab)
  tab.click("Downpour")
  sweep(tab, 1000, 100, 300)
  wait(14s)
  second = glance(tab)
  expect second != first

  tab.click("Undo")
  wait(1s)
  midway = glance(tab)
  expect tab.is_visible("◀◀ That never happened") and midway != first and midway != second
  wait(3s)
  expect not tab.is_visible("◀◀ That never happened") and glance(tab) == first

  tab.press("ctrl+shift+z")
  wait(4s)
  expect glance(tab) == second and tab.is_disabled("Redo")
}

type Scene = dry | wet

// What a stroke along y = 298 looks like for as long as a film's label shows, without the repeats.
fn scenes_under(tab: BrowserTab, label: Str) -> List<Scene> {
  along = List.filled_by(22, step => F64(122 + 40 * step))
  var scenes = List<Scene>()
  for _ in 0..40 {
    wait(250ms)
    if not tab.is_visible(label) { return scenes }
    scene: Scene = if along.count(x => is_inked(tab, x, 370)) > 11 { :wet } else { :dry }
    if scenes.last() != scene { scenes.push(scene) }
  }

  panic("the film didn't end")
}

test "Undo's film takes the rain back up, and Redo's brings it down again" {
  set_time_limit(120s)
  tab = open_studio()
  sweep(tab, 100, 1000, 298)
  wait(14s)
  tab.click("Undo")
  expect scenes_under(tab, "◀◀ That never happened") == [:wet, :dry]
  tab.click("Redo")
  expect scenes_under(tab, "▶▶ As we were saying") == [:dry, :wet]
}

test "Dry out clears the picture, and can be undone" {
  set_time_limit(120s)
  tab = open_studio()
  tab.click("Downpour")
  sweep(tab, 100, 1000, 298)
  wait(14s)
  drawn = glance(tab)
  tab.click("Dry out")
  expect glance(tab) != drawn and tab.is_disabled("Dry out")
  tab.click("Undo")
  wait(1s)
  expect glance(tab) == drawn
}

test "Undo in the middle of a stroke ends it, and one Undo too many does nothing" {
  set_time_limit(120s)
  tab = open_studio()
  blank = glance(tab)
  move_to(tab, 200, 300)
  tab.pointer_down()
  wait(1s)
  tab.press("ctrl+z")
  tab.press("ctrl+z")
  move_to(tab, 900, 300)
  wait(1s)
  tab.pointer_up()
  expect glance(tab) == blank and tab.is_disabled("Undo") and tab.is_disabled("Dry out")
}

test "drawing cuts a rewind short, and leaves nothing to redo" {
  tab = open_studio()
  dab(tab, 200, 300)
  wait(3s)
  tab.click("Undo")
  expect tab.is_visible("◀◀ That never happened") and tab.is_enabled("Redo")
  dab(tab, 900, 300)
  expect not tab.is_visible("◀◀ That never happened") and tab.is_disabled("Redo")
}

test "a second finger is ignored, and an interrupted touch stops the rain" {
  set_time_limit(120s)
  tab = open_studio()
  tab.click("Downpour")
  (near, far) = (on_screen(tab, 200, 100), on_screen(tab, 898, 498))
  tab.finger_down(canvas(), near.0, near.1)
  tab.finger_down(canvas(), far.0, far.1, finger: 2)
  tab.finger_move(canvas(), far.0 + 5.0, far.1, finger: 2)
  tab.cancel_touch()
  wait(16s)
  expect glance(tab) == glance(tab) and not is_inked(tab, 898, 498)
  tab.click("Undo")
  expect tab.is_disabled("Undo")
}

test "keys and the slider choose the brush, and a small cloud draws a thin line" {
  tab = open_studio()
  tab.press("3")
  expect tab.attribute("Downpour", "aria-pressed") == "true"
  tab.type("Cloud size", "15")
  tab.press("[")
  expect tab.value("Cloud size") == "10"
  tab.press("]")
  sweep(tab, 20, 1100, 298)
  move_to(tab, 1100, 590)
  wait(14s)
  along = List.filled_by(26, step => F64(42 + 40 * step))
  expect along.count(x => is_inked(tab, x, 298)) >= 8 and not along.any(x => is_inked(tab, x, 338))
}

// The hollows, 16 apart, in a square that holds a probe whose hips are at (562, 298).
fn sample_hollows() -> List<(F64, F64)> {
  List.filled_by(121, index => (F64(482 + 16 * (index % 11)), F64(218 + 16 * (index / 11))))
}

test "a tripped probe's silhouette is where the probe was painted" {
  set_time_limit(120s)
  tab = open_studio()
  drop_banana(tab, 562, 360)
  take_up(tab, "Shower", 130)
  dab(tab, 562, 298)
  tab.hover(css("h1"))

  // The last drop has landed, and the probe hasn't stirred yet.
  wait(5750ms)
  with_probe = sample_hollows().map(((x, y)) => color_at(tab, x, y))

  // A hollow is dry only if the probe was painted over it, and any other already had its dot.
  wait(8s)
  for index, (x, y) in sample_hollows() {
    if is_inked(tab, x, y) {
      expect with_probe[index].r < 40
    } else {
      expect with_probe[index] != color_at(tab, x, y)
    }
  }

  // One probe hides some 30 of the 121 hollows, and the other four pile in around it.
  expect 30 <= sample_hollows().count(((x, y)) => not is_inked(tab, x, y)) <= 90
}

test "a cloud that's held still makes a lake, where a dab leaves separate dots" {
  set_time_limit(120s)
  is_held = each(false, true)
  tab = open_studio()
  tab.type("Cloud size", "130")
  move_to(tab, 562, 298)
  tab.pointer_down()
  if is_held { wait(4s) }
  tab.pointer_up()
  tab.hover(css("h1"))
  wait(14s)

  // These points are as far from any hollow as can be.
  expect sample_hollows().any(((x, y)) => is_inked(tab, x + 4.0, y)) == is_held
}

test "drops show in the air until they land" {
  tab = open_studio()
  sweep(tab, 100, 1000, 500)
  tab.hover(css("h1"))

  // The probes haven't come this far yet, and nothing else is darker than sand and lighter than
  // ink.
  along = List.filled_by(40, step => F64(150 + 20 * step))
  wait(250ms)
  expect along.count(x => 40 < color_at(tab, x, 350).r < 190) >= 5
  wait(14s)
  expect along.all(x => color_at(tab, x, 350).r > 220)
}
