// The Whistle, as the artist uses it.
import test_tabs { BrowserTab, css, wait }
import ./artist {
  count_dry, dab, falls_shown, glance, is_blown, kept_world, move_to, open_studio, sweep, take_up,
}
import ./rules/ground { center_of }
import ./rules/vector { xy }

with test_tabs

fn dab_drizzle(tab: BrowserTab) {
  take_up(tab, "Drizzle", 60)
  dab(tab, 560, 300)
}

fn count_dry_in_drizzle(tab: BrowserTab) -> Int { count_dry(tab, xy(560, 300), xy(560, 300), 50) }

test "the Whistle stays pressed until it's pressed again, and leaves the tool as it is" {
  tab = open_studio()
  tab.click("Banana")
  tab.click("Whistle")
  wait(1s)
  expect tab.texts(css("[aria-pressed=true]")) == ["Banana", "Dry", "Whistle"]
  expect tab.is_disabled("Dry out")
  tab.press("w")
  expect tab.texts(css("[aria-pressed=true]")) == ["Banana", "Dry"]
}

test "each press is one step for Undo, and holding W down is one press" {
  tab = open_studio()
  tab.key_down("w")
  for _ in 0..3 { tab.key_repeat("w") }
  tab.key_up("w")
  expect is_blown(tab)
  tab.press("w")
  tab.click("Undo")
  expect is_blown(tab)
  tab.click("Undo")
  expect not is_blown(tab) and tab.is_disabled("Undo")
}

test "a press ends the stroke that's being drawn" {
  tab = open_studio()
  if each(false, true) { tab.press("w") }
  move_to(tab, 200, 300)
  tab.pointer_down()
  tab.press("w")
  move_to(tab, 900, 300)
  tab.pointer_up()
  tab.hide()
  ground = kept_world(tab).ground
  expect not ground.is_dry()
  for hollow, level in ground.levels {
    if center_of(hollow).x > 350.0 { expect level == 0 }
  }
}

test "Undo takes back a whistle over sprawled probes, and Redo sends them home again" {
  set_time_limit(120s)
  tab = open_studio()
  dab_drizzle(tab)
  wait(3s)
  (falls, bulletin) = (falls_shown(tab), tab.texts(css("figcaption")))
  tab.click("Whistle")
  wait(1s)
  tab.click("Undo")
  expect not is_blown(tab) and tab.texts(css("figcaption")) == bulletin
  expect kept_world(tab).ground.is_dry() and falls_shown(tab) == falls
  tab.click("Redo")
  expect is_blown(tab)
  wait(6s)
  expect count_dry_in_drizzle(tab) == 0 and falls_shown(tab) == falls
}

test "W dismisses the probes, which leave silhouettes in what's hanging" {
  set_time_limit(120s)
  tab = open_studio()
  tab.click("Whistle")
  dab_drizzle(tab)
  wait(1s)
  tab.press("w")
  wait(8s)
  expect 0 < count_dry_in_drizzle(tab) and not kept_world(tab).ground.is_dry()
}

test "the whistle outlasts Dry out, but not a reload" {
  set_time_limit(120s)
  tab = open_studio()
  tab.click("Whistle")
  dab(tab, 200, 500)
  wait(6s)
  tab.click("Dry out")
  expect is_blown(tab)
  sweep(tab, 100, 1000, 50)
  wait(6500ms)
  landed = kept_world(tab).ground
  expect count_dry(tab, xy(100, 50), xy(1000, 50), 90) == 0
  expect falls_shown(tab).all(falls => falls == "0 falls")
  tab.reload()
  tab.hide()
  expect not is_blown(tab) and kept_world(tab).ground == landed
}

test "a w in the headline doesn't blow the whistle" {
  tab = open_studio()
  tab.click("Make the front page")
  tab.type("Headline", "Ne")
  tab.press_in("Headline", "w")
  expect tab.value("Headline") == "New"
  tab.click("Back to Titan")
  expect not is_blown(tab) and tab.is_disabled("Undo")
}

test "called probes look different, and Mission Control takes the credit" {
  set_time_limit(120s)
  tab = open_studio()
  at_ease = glance(tab)
  tab.click("Whistle")
  expect glance(tab) != at_ease and tab.has_text(css("figcaption"), "thanks to our training")
  tab.click("Whistle")
  wait(1s)
  expect glance(tab) == at_ease and tab.has_text(css("figcaption"), "No liquid found")
}

test "Tricks of the trade teaches the whistle, and lists its key" {
  tab = open_studio()
  tab.click("Tricks of the trade")
  expect tab.is_visible("The whistle.") and tab.texts(css("dialog kbd")).has("W")
  expect tab.bounding_box(css("dialog b", text: "The whistle.")).y > 0.0
}
