// Bananas, as the artist uses them.
import test_tabs { css, wait }
import ./artist { count_dry, dab, drag, drop_banana, falls_shown, open_studio, sweep, take_up }
import ./rules/vector { xy }

with test_tabs

test "the roster and the bulletin report a fall, and Undo strikes it from the record" {
  tab = open_studio()
  drop_banana(tab, 380, 300)
  wait(3s)
  expect tab.texts(css("li b")) == ["Huggins", "Doris", "The Major", "Spud", "Brolly"]
  expect falls_shown(tab) == ["0 falls", "1 fall", "0 falls", "0 falls", "0 falls"]
  expect tab.is_visible(
    "Doris has begun an inverted calibration, after discovering organic matter."
  )
  tab.click("Undo")
  expect falls_shown(tab) == ["0 falls", "0 falls", "0 falls", "0 falls", "0 falls"]
}

test "Dry out takes away a banana that a probe is running for" {
  tab = open_studio()
  drop_banana(tab, 380, 550)
  wait(500ms)
  expect tab.is_enabled("Dry out")
  tab.click("Dry out")
  wait(3s)
  expect falls_shown(tab) == ["0 falls", "0 falls", "0 falls", "0 falls", "0 falls"]
}

test "under the whistle, a banana beyond a landing Shower puts the Major alone on his head" {
  set_time_limit(120s)
  tab = open_studio()
  tab.click("Whistle")
  sweep(tab, 100, 1020, 250)
  wait(3500ms)
  drop_banana(tab, 560, 520)
  wait(6s)
  expect tab.has_text(css("figcaption"), "The Major has begun an inverted calibration")
  expect count_dry(tab, xy(100, 250), xy(1020, 250), 90) == 0
  expect falls_shown(tab) == ["0 falls", "0 falls", "1 fall", "0 falls", "0 falls"]
}

test "a line that lands beside the tripped Major doesn't keep him out of the next dab" {
  set_time_limit(120s)
  tab = open_studio()
  tab.click("Whistle")
  take_up(tab, "Downpour", 20)
  drag(tab, [(700.0, 150.0), (700.0, 450.0)])
  drop_banana(tab, 560, 300)
  wait(7s)
  take_up(tab, "Downpour", 130)
  dab(tab, 560, 300)
  wait(9s)
  expect count_dry(tab, xy(700, 150), xy(700, 450), 15) == 0
  expect count_dry(tab, xy(560, 300), xy(560, 300), 110) > 150
  expect falls_shown(tab)[2] == "1 fall" and tab.has_text(css("figcaption"), "discipline")
}
