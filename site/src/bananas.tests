// Bananas, as the artist uses them.
import test_tabs { BrowserTab, css, wait }
import ./artist {
  count_dry, dab, drag, drop_banana, falls_shown, kept_world, open_studio, sweep, take_up,
}
import ./rules/vector { xy }

with test_tabs

const no_falls: List<Text> = ["0 falls", "0 falls", "0 falls", "0 falls", "0 falls"]
const one_for_the_major: List<Text> = ["0 falls", "0 falls", "1 fall", "0 falls", "0 falls"]

test "the roster and the bulletin report a fall, and Undo strikes it from the record" {
  tab = open_studio()
  drop_banana(tab, 380, 300)
  wait(3s)
  expect tab.texts(css("li b")) == ["Huggins", "Doris", "The Major", "Spud", "Brolly"]
  expect falls_shown(tab) == ["0 falls", "1 fall", "0 falls", "0 falls", "0 falls"]
  expect tab.is_visible(
    "Doris has begun an inverted calibration, after discovering organic matter."
  )
  tab.click("Undo")
  expect falls_shown(tab) == no_falls
}

test "Dry out takes away a banana that a probe is running for" {
  tab = open_studio()
  drop_banana(tab, 380, 550)
  wait(500ms)
  expect tab.is_enabled("Dry out")
  tab.click("Dry out")
  wait(3s)
  expect falls_shown(tab) == no_falls
}

fn open_called() -> BrowserTab {
  tab = open_studio()
  tab.click("Whistle")
  tab
}

fn are_at_attention(tab: BrowserTab) -> Bool {
  tab.has_text(css("figcaption"), "Perfect discipline")
}

fn is_major_on_his_head(tab: BrowserTab) -> Bool {
  tab.has_text(css("figcaption"), "The Major has begun an inverted calibration")
}

test "under the whistle, a banana beyond a landing Shower puts the Major alone on his head" {
  set_time_limit(120s)
  tab = open_called()
  sweep(tab, 100, 1020, 250)
  wait(3500ms)
  drop_banana(tab, 560, 520)
  wait(6s)
  expect is_major_on_his_head(tab)
  expect count_dry(tab, xy(100, 250), xy(1020, 250), 90) == 0
  expect falls_shown(tab) == one_for_the_major
}

test "a line that lands beside the tripped Major doesn't keep him out of the next dab" {
  set_time_limit(120s)
  tab = open_called()
  take_up(tab, "Downpour", 20)
  drag(tab, [(700.0, 150.0), (700.0, 450.0)])
  drop_banana(tab, 560, 300)
  wait(7s)
  take_up(tab, "Downpour", 130)
  dab(tab, 560, 300)
  wait(9s)
  expect count_dry(tab, xy(700, 150), xy(700, 450), 15) == 0
  expect count_dry(tab, xy(560, 300), xy(560, 300), 110) > 150
  expect falls_shown(tab)[2] == "1 fall" and are_at_attention(tab)
}

test "two bananas each take the nearest probe from its post, and no other" {
  set_time_limit(120s)
  tab = open_called()
  for x in [200.0, 920.0] { drop_banana(tab, x, 300) }
  falls: List<Text> = ["1 fall", "0 falls", "0 falls", "0 falls", "1 fall"]
  wait(4s)
  expect falls_shown(tab) == falls
  wait(16s)
  expect are_at_attention(tab) and falls_shown(tab) == falls
}

test "a sixth banana waits until one of the five probes is free" {
  set_time_limit(120s)
  tab = open_called()
  for x in 200..=920 by 180 { drop_banana(tab, F64(x), 300) }
  drop_banana(tab, 560, 550)
  wait(10s)
  expect falls_shown(tab) == ["1 fall", "1 fall", "1 fall", "1 fall", "1 fall"]
  wait(25s)
  expect are_at_attention(tab)
  expect falls_shown(tab).sorted() == ["1 fall", "1 fall", "1 fall", "1 fall", "2 falls"]
}

test "Undo takes back a banana that a probe is waiting to go after, and Redo gives it back" {
  set_time_limit(120s)
  tab = open_called()
  sweep(tab, 100, 1020, 250)
  wait(3500ms)
  drop_banana(tab, 560, 520)
  wait(500ms)
  tab.click("Undo")
  wait(10s)
  expect are_at_attention(tab) and falls_shown(tab) == no_falls
  tab.click("Redo")
  wait(8s)
  expect is_major_on_his_head(tab) and falls_shown(tab) == one_for_the_major
  expect count_dry(tab, xy(100, 250), xy(1020, 250), 90) == 0
}

test "Dry out doesn't free a tripped probe, so he's printed on the new picture" {
  set_time_limit(120s)
  tab = open_called()
  drop_banana(tab, 560, 300)
  wait(3s)
  tab.click("Dry out")
  take_up(tab, "Downpour", 130)
  dab(tab, 560, 300)
  wait(4s)
  expect is_major_on_his_head(tab)
  wait(8s)
  expect 150 < count_dry(tab, xy(560, 300), xy(560, 300), 110) < 400
  expect are_at_attention(tab) and falls_shown(tab) == no_falls
}

test "light that lands on a tripped probe ends his wait, though it leaves no mark" {
  set_time_limit(120s)
  tab = open_called()
  drop_banana(tab, 560, 300)
  wait(2s)
  take_up(tab, "Sunbeam", 130)
  dab(tab, 560, 300)
  wait(5s)
  expect is_major_on_his_head(tab)
  wait(5s)
  expect are_at_attention(tab) and falls_shown(tab) == one_for_the_major
  expect kept_world(tab).ground.is_dry()
}
