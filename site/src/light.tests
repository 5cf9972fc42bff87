// The Sunbeam, as the artist uses it.
import test_tabs { BrowserTab, TestColor, css, wait }
import ./artist {
  Hand, canvas, color_at, count_dark, dab, drop_banana, expect_stripe, in_photograph, is_inked,
  is_printed, kept_world, move_to, open_lake, put_down, saved_picture, slide, sweep, take_up,
}
import ./photograph { Photograph }
import ./rules/ground { center_of }
import ./rules/scenes { wet_ground }
import ./rules/vector { xy }

with test_tabs

fn is_golden(color: TestColor) -> Bool { color.r > 150 and color.b < 60 }

// Whether any gold shows over a stroke from (200, 300) to (800, 300).
fn shows_glints(tab: BrowserTab) -> Bool {
  tab.hover(css("h1"))
  wait(250ms)
  List.filled_by(100, step => F64(200 + 6 * step)).count(x => is_golden(color_at(tab, x, 230))) >= 3
}

test "key 5 takes up a Dry Sunbeam, and each tone has a swatch of its dots" {
  tab = open_lake()
  expect tab.attribute("Sunbeam", "aria-pressed") == "true"
  expect tab.has_text(css(".advice"), "shadow") and tab.attribute("Dry", "aria-pressed") == "true"
  tab.press("2")
  tab.click("Pale")
  expect tab.texts(css("[aria-pressed=true]")) == ["Sunbeam", "Pale"]

  // There's a hollow at (10, 10). Gray's dot has a radius of 2.3, and Pale's of 1.2.
  for (place, inked) in [(1, 2), (2, 1), (3, 0)] {
    swatch = css(".tones button:nth-child({place}) canvas")
    expect [10.0, 11.6, 12.8].count(x => tab.color_at(swatch, x, 10).r < 40) == inked
  }
}

test "the chosen tone only shines while the Sunbeam is the tool" {
  tab = open_lake()
  expect tab.texts(css(".shining [aria-pressed=true]")) == ["Dry"]
  tab.click(each("Shower", "Banana"))
  expect tab.count(css(".shining")) == 0 and tab.attribute("Dry", "aria-pressed") == "true"
}

test "a stroke by any hand keeps the tone and the size that it began with" {
  set_time_limit(120s)
  (hand, title, tone) =
    each((Hand.mouse, "Dry", 0), (Hand.finger, "Pale", 20), (Hand.keyboard, "Gray", 75))
  tab = open_lake()
  tab.click(title)
  put_down(tab, hand)
  tab.press("]")
  if hand != :keyboard { tab.press_in("Gray", "enter") }
  expect tab.value("Cloud size") == "110" and tab.attribute("Gray", "aria-pressed") == "true"
  slide(tab, hand, 560, 960)
  tab.hide()
  expect_stripe(tab, 560, 960, u8(tone))
}

test "the Sunbeam's cursor is a sun, and its light hangs as golden glints, which rain doesn't" {
  set_time_limit(120s)
  (key, is_light) = each(("5", true), ("2", false))
  tab = open_lake()
  tab.press(key)
  move_to(tab, 200, 300)
  wait(250ms)
  expect is_golden(color_at(tab, 200, 150)) == is_light
  sweep(tab, 200, 800, 300)
  expect shows_glints(tab) == is_light
}

test "hiding the page brings rain and light down in their proper order" {
  (cloud, stays) = each(("Downpour", false), ("Drizzle", true))
  tab = open_lake(level: 0)
  var strokes: List<(Text, Int)> = [("Sunbeam", 130), (cloud, 50)]
  if stays { strokes.reverse() }
  for (tool, size) in strokes {
    take_up(tab, tool, size)
    dab(tab, 500, 300)
    wait(250ms)
  }

  tab.hide()
  expect kept_world(tab).ground.is_dry() != stays
}

// Counts pale points just over the stripe's top edge, where no probe lies.
fn count_wisps(tab: BrowserTab) -> Int {
  List.filled_by(100, step => F64(650 + 4 * step)).count(x => color_at(tab, x, 190).b > 150)
}

test "wisps rise from a stripe as it dries" {
  set_time_limit(120s)
  tab = open_lake()
  dab(tab, 60, 540)
  wait(2s)
  sweep(tab, 650, 1050, 300)
  tab.hover(css("h1"))
  wait(5750ms)
  expect count_wisps(tab) >= 5
  wait(1s)
  expect count_wisps(tab) == 0
}

test "Tricks of the trade teaches the shadow print and the even wash, and lists key 5" {
  tab = open_lake()
  tab.click("Tricks of the trade")
  expect tab.is_visible("The shadow print.") and tab.is_visible("The even wash.")
  expect tab.texts(css("dialog kbd")).has("5")
}

test "a shadow print is on the saved front page, and is one step for Undo and Redo" {
  set_time_limit(120s)
  tab = open_lake()
  drop_banana(tab, 560, 300)
  wait(3s)
  take_up(tab, "Sunbeam", 130)
  dab(tab, 560, 300)
  wait(7s)
  print = kept_world(tab).ground

  tab.click("Make the front page")
  photograph = Photograph(saved_picture(tab))
  var dark = 0, dry = 0
  for hollow, level in print.levels {
    if center_of(hollow).distance_to(xy(560, 300)) > 125.0 { continue }
    (x, y) = center_of(hollow).rounded()
    (across, down) = in_photograph(x, y)
    expect (photograph.red_at(across, down) < 40) == (level == 255)
    if level == 255 { dark += 1 } else { dry += 1 }
  }

  expect dark > 200 and dry > 200
  tab.click("Back to Titan")
  tab.click("Undo")
  wait(1s)
  expect kept_world(tab).ground == wet_ground(255)
  expect tab.has_text(css("figcaption"), "The Major has begun an inverted calibration")
  tab.click("Redo")
  wait(1s)
  expect kept_world(tab).ground == print
}

test "light that's still hanging is on the front page, and outlasts a reload" {
  set_time_limit(120s)
  tab = open_lake()
  sweep(tab, 200, 800, 300)
  wait(1s)
  tab.click("Make the front page")
  wait(250ms)
  expect count_dark((x, y) => is_printed(tab, x, y)) < 8 and is_printed(tab, 202, 98)
  caption = tab.value("Caption")
  tab.reload()
  expect_stripe(tab, 200, 800, 0)
  puddles = kept_world(tab).ground.levels.count(level => level > 0)
  expect caption.contains(" {puddles.with_commas()} puddles")
}

test "Dry out clears hanging light, and Undo brings it back to dry its stripe" {
  set_time_limit(120s)
  tab = open_lake()
  sweep(tab, 200, 800, 300)
  wait(1s)
  tab.click("Dry out")
  expect tab.is_disabled("Dry out") and not tab.has_text(css("figcaption"), "sunshine")
  tab.click("Undo")
  expect tab.has_text(css("figcaption"), "sunshine") and shows_glints(tab)
  wait(1s)
  expect kept_world(tab).ground == wet_ground(255)
  wait(5s)
  expect_stripe(tab, 200, 800, 0)
}

test "Undo's film shows the puddles swelling back" {
  set_time_limit(120s)
  tab = open_lake()
  sweep(tab, 200, 800, 300)
  wait(8s)
  tab.click("Undo")
  wait(250ms)
  expect count_dark((x, y) => is_inked(tab, x, y)) < 8

  // The film's 135 frames last two and a quarter seconds.
  wait(1750ms)
  expect count_dark((x, y) => is_inked(tab, x, y + 160.0)) == 16
  expect tab.is_visible("◀◀ That never happened")
}
