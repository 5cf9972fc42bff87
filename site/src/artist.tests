// Helpers for page tests. Their coordinates are the ground's, which is 1120 by 600.
import codec
import json
import test_tabs { BrowserTab, TestColor, becomes_true, css, open_blank_tab, wait }
import ./rules/keepsake { Keepsake }
import ./rules/world { World }

pub fn canvas() -> Text { css("#stage") }

// Opens the page on dry ground, without the opening stroke.
pub fn open_studio() -> BrowserTab { open_picture(List.filled(21_000, u8(0))) }

// The frame rate is low to keep the tests quick. The world takes the same ticks at any rate.
pub fn open_picture(levels: [u8]) -> BrowserTab {
  tab = open_blank_tab()
  tab.store(:local, "picture", `{"levels":"` + codec.base64(levels) + `"}`)
  tab.visit("/")
  tab.set_frame_rate(4)
  tab
}

pub fn on_screen(tab: BrowserTab, x: F64, y: F64) -> (F64, F64) {
  scale = tab.bounding_box(canvas()).width / 1120.0

  // The horizon is on a whole pixel. Half a pixel's error would miss a hollow at a probe's very
  // edge.
  (x * scale, (184.0 * scale).round() + y * scale)
}

pub fn move_to(tab: BrowserTab, x: F64, y: F64) {
  (across, down) = on_screen(tab, x, y)
  tab.point_at(canvas(), across, down)
}

pub fn dab(tab: BrowserTab, x: F64, y: F64) { sweep(tab, x, x, y) }

pub fn sweep(tab: BrowserTab, from_x: F64, to_x: F64, y: F64) {
  move_to(tab, from_x, y)
  tab.pointer_down()
  move_to(tab, to_x, y)
  tab.pointer_up()
}

// There's a hollow wherever x and y are both 2 more than a multiple of 8.
pub fn is_inked(tab: BrowserTab, x: F64, y: F64) -> Bool { color_at(tab, x, y).r < 40 }

// The same, for the proof of the front page.
pub fn is_printed(tab: BrowserTab, x: F64, y: F64) -> Bool {
  scale = tab.bounding_box(css("#proof")).width / 1200.0
  tab.color_at(css("#proof"), (x + 40.0) * scale, (y + 416.0) * scale).r < 40
}

pub fn color_at(tab: BrowserTab, x: F64, y: F64) -> TestColor {
  (across, down) = on_screen(tab, x, y)
  tab.color_at(canvas(), across, down)
}

// The colors at points all over the canvas, for telling whether two moments look the same.
pub fn glance(tab: BrowserTab) -> List<TestColor> {
  tab.hover(css("h1"))
  wait(250ms)
  size = tab.bounding_box(canvas())
  List.filled_by(150, index => {
    across = (F64(index) * 0.618).floor_mod(1.0)
    tab.color_at(canvas(), across * (size.width - 1.0), F64(index) / 150.0 * size.height)
  })
}

pub fn saved_picture(tab: BrowserTab) -> List<u8> {
  earlier = tab.downloads().size
  tab.click("Save the photograph")
  expect becomes_true(10s, () => tab.downloads().size == earlier + 1)
  expect tab.downloads()[earlier].name == "titan-tribune.png"
  tab.downloads()[earlier].body
}

// The world that the next visit would open with.
pub fn kept_world(tab: BrowserTab) -> World {
  stored = tab.stored(:local, "picture") else panic("no picture is kept")
  keepsake = json.try_decode<Keepsake>(stored) else panic("it isn't a keepsake")
  keepsake.world(0) else panic("its levels are damaged")
}
