import test_tabs { BrowserTab, TestColor, css, open_blank_tab, wait }
import ./artist { canvas, is_printed, load_page, on_screen }

with test_tabs

fn open_phone(width: Int, height: Int) -> BrowserTab {
  tab = open_blank_tab()
  tab.add_touch_screen()
  tab.set_reduced_motion(true)
  tab.resize(width, height, pixel_ratio: 2.0)
  load_page(tab)
}

fn expect_studio_fits(tab: BrowserTab, width: Int, height: Int) {
  controls: List<Text> = [
    "Drizzle", "Shower", "Downpour", "Banana", "Sunbeam", "Gray", "Pale", "Dry", "Whistle",
    "Cloud size", "Undo", "Redo", "Dry out",
  ]
  for target in controls + [canvas()] {
    box = tab.bounding_box(target)
    expect box.x >= 0.0 and box.x + box.width <= F64(width)
    expect box.y >= 0.0 and box.y + box.height <= F64(height)
  }

  picture = tab.bounding_box(canvas())
  expect picture.height >= 280.0 and (picture.width * 784.0 / 1120.0 - picture.height).abs() < 0.5
  expect not tab.overflows_horizontally(css("html"))
}

test "the picture, the tools and Undo fit a phone that's held sideways" {
  (width, height) = each((844, 390), (667, 375))
  expect_studio_fits(open_phone(width, height), width, height)
}

test "on such a phone, a banana at the bottom edge appears under the finger" {
  (width, height) = each((844, 390), (667, 375))
  tab = open_phone(width, height)
  tab.tap("Banana")
  (across, down) = on_screen(tab, 560, 590)
  expect tab.bounding_box(canvas()).y + down < F64(height)
  wait(250ms)
  expect tab.color_at(canvas(), across, down - 2.0).b > 130
  tab.finger_down(canvas(), across, down)
  tab.finger_up()
  wait(250ms)
  expect tab.color_at(canvas(), across, down - 2.0) == TestColor { r: 255, g: 221, b: 51, a: 255 }
  expect tab.is_enabled("Undo")
}

test "they fit any window that's wider than it's high, from a small phone's up" {
  set_time_limit(120s)
  width = each(640, 740, 800, 801, 932, 1280)
  tab = open_phone(width, 300)
  for tallest in [300, 360, 430, 500, 501, 600, 720] {
    height = min(tallest, width - 1)
    tab.resize(width, height)
    expect_studio_fits(tab, width, height)
  }
}

fn is_in_window(tab: BrowserTab, target: Str, width: Int, height: Int) -> Bool {
  box = tab.bounding_box(target)
  0.0 <= box.x <= F64(width) - box.width and 0.0 <= box.y <= F64(height) - box.height
}

fn headline_ink(tab: BrowserTab) -> List<Bool> {
  List.filled_by(40, step => is_printed(tab, F64(200 + 17 * step), -235))
}

test "the front page opens in full view, with the buttons that spin it and save it" {
  set_time_limit(120s)
  (width, height) = each((640, 300), (667, 331), (844, 340), (375, 553), (1280, 800))
  tab = open_phone(width, height)
  tab.tap("Make the front page")
  wait(500ms)
  for target in [css("#proof"), "Spin it another way", "Save the photograph"] {
    expect is_in_window(tab, target, width, height)
  }

  first = headline_ink(tab)
  tab.tap("Spin it another way")
  wait(500ms)
  expect headline_ink(tab) != first and is_in_window(tab, css("#proof"), width, height)
  for field in ["Headline", "Caption"] {
    tab.tap(field)
    expect tab.is_focused(field)
  }

  tab.tap("Back to Titan")
  expect not tab.is_visible("Headline")
}

test "in any window, a dialog opens at its top, and the front page is whole and large enough" {
  set_time_limit(5m)
  width = each(320, 375, 480, 640, 704, 705, 844, 1280)
  tab = open_phone(width, 800)
  for height in [300, 340, 420, 480, 544, 545, 667, 1000] {
    // No phone is this small both ways.
    if max(width, height) < 480 { continue }
    tab.resize(width, height)
    tab.click("Tricks of the trade")
    expect is_in_window(tab, css("#tricks"), width, height)
    tab.press("escape")

    tab.click("Make the front page")
    (frame, proof) = (tab.bounding_box(css("dialog")), tab.bounding_box(css("#proof")))
    expect is_in_window(tab, css("dialog"), width, height)
    for target in [css("#proof"), "Spin it another way", "Save the photograph"] {
      box = tab.bounding_box(target)
      expect frame.x <= box.x <= frame.x + frame.width - box.width
      expect frame.y <= box.y <= frame.y + frame.height - box.height
      expect target == css("#proof") or not box.overlaps(proof)
    }

    expect proof.width >= 0.45 * F64(min(width, height))
    expect (proof.width * 1150.0 / 1200.0 - proof.height).abs() < 1.0
    tab.press("escape")
  }
}
