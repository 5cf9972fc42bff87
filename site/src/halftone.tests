// A dot's size shows its rain, wherever it's painted.
import math
import test_tabs { BrowserTab, wait }
import ./artist { even_levels, in_photograph, is_inked, is_printed, open_picture, saved_picture }
import ./photograph { Photograph }

with test_tabs

// The test card has a lone dot of each level. They're 24 apart, so they meet the edges of the
// stage's tiles in every way.
fn spot_of(level: Int) -> (Int, Int) { (42 + 24 * (level % 32), 42 + 24 * (level / 32)) }

fn open_test_card() -> BrowserTab {
  var levels = even_levels(0)
  for level in 0..=255 {
    (x, y) = spot_of(level)
    levels[y / 4 * 140 + x / 8] = u8(level)
  }

  open_picture(levels)
}

// A full hollow's dot has a radius of 4.2, and area goes with rain.
fn true_radius(level: Int) -> F64 { 4.2 * (F64(level) / 255.0).sqrt() }

fn expect_true_dots(has_ink: fn(F64, F64) -> Bool) {
  for level in List.filled_by(21, step => 15 + 12 * step) + [28, 113] {
    (x, y) = spot_of(level)
    radius = true_radius(level)
    for (across, down) in [(1.0, 0.0), (-1.0, 0.0), (0.0, 1.0), (0.0, -1.0)] {
      expect has_ink(F64(x) + across * (radius - 0.4), F64(y) + down * (radius - 0.4))
      expect not has_ink(F64(x) + across * (radius + 0.2), F64(y) + down * (radius + 0.2))
    }
  }
}

test "the stage paints all of each dot, even one that lies across two tiles" {
  set_time_limit(120s)
  tab = open_test_card()
  tab.resize(3800, 2600)
  wait(500ms)
  expect_true_dots((x, y) => is_inked(tab, x, y))
}

test "the front page's proof paints each dot at the size of its rain" {
  set_time_limit(120s)
  tab = open_test_card()
  tab.resize(1280, 800, pixel_ratio: 5.0)
  tab.click("Make the front page")
  wait(500ms)
  expect_true_dots((x, y) => is_printed(tab, x, y))
}

// The radius of a disc that has all the ink within 8 of a spot. Paper has a red of 246, and ink
// of 23, and there are four pixels to a square unit.
fn printed_radius(photograph: Photograph, x: Int, y: Int) -> F64 {
  (middle_x, middle_y) = in_photograph(x, y)
  var darkness = 0
  for down in -16..16 {
    for across in -16..16 {
      darkness += 246 - photograph.red_at(middle_x + across, middle_y + down)
    }
  }

  (F64(darkness) / F64(246 - 23) / 4.0 / math.pi).sqrt()
}

test "in the saved photograph, every dot's area goes with its rain" {
  set_time_limit(120s)
  tab = open_test_card()
  tab.click("Make the front page")
  photograph = Photograph(saved_picture(tab))
  for level in 0..=255 {
    (x, y) = spot_of(level)
    expect (printed_radius(photograph, x, y) - true_radius(level)).abs() < 0.1
  }
}
