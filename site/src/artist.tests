// Helpers for page tests. Their coordinates are the ground's, which is 1120 by 600.
import codec
import json
import test_tabs { BrowserTab, TestColor, becomes_true, css, open_blank_tab, wait }
import ./rules/ground { center_of }
import ./rules/keepsake { Keepsake }
import ./rules/vector { Vector, xy }
import ./rules/world { World }

pub fn canvas() -> Text { css("#stage") }

// The frame rate is low to keep the tests quick. The world takes the same ticks at any rate.
pub fn load_page(tab: BrowserTab) -> BrowserTab {
  tab.visit("/")
  tab.set_frame_rate(4)
  tab
}

// Opens the page on whatever the browser has kept. If that's nothing, it's a first visit.
pub fn open_page() -> BrowserTab { load_page(open_blank_tab()) }

pub fn open_picture(levels: [u8]) -> BrowserTab {
  tab = open_blank_tab()
  tab.store(:local, "picture", `{"levels":"` + codec.base64(levels) + `"}`)
  load_page(tab)
}

// The same level for each of the ground's hollows.
pub fn even_levels(level: u8) -> List<u8> { List.filled(21_000, level) }

// Opens the page on dry ground, without the opening stroke.
pub fn open_studio() -> BrowserTab { open_picture(even_levels(0)) }

// Opens it on a lake, with the Sunbeam in hand.
pub fn open_lake(level: u8 = 255) -> BrowserTab {
  tab = open_picture(even_levels(level))
  tab.press("5")
  tab
}

pub fn on_screen(tab: BrowserTab, x: F64, y: F64) -> (F64, F64) {
  scale = tab.bounding_box(canvas()).width / 1120.0

  // The horizon is on a whole pixel. Half a pixel's error would miss a hollow at a probe's very
  // edge.
  (x * scale, (184.0 * scale).round() + y * scale)
}

pub fn move_to(tab: BrowserTab, x: F64, y: F64) {
  (across, down) = on_screen(tab, x, y)
  tab.point_at(canvas(), across, down)
}

pub fn dab(tab: BrowserTab, x: F64, y: F64) { sweep(tab, x, x, y) }

pub fn sweep(tab: BrowserTab, from_x: F64, to_x: F64, y: F64) {
  drag(tab, [(from_x, y), (to_x, y)])
}

pub fn drag(tab: BrowserTab, corners: [(F64, F64)]) {
  move_to(tab, corners[0].0, corners[0].1)
  tab.pointer_down()
  for (x, y) in corners[1..] { move_to(tab, x, y) }
  tab.pointer_up()
}

pub fn take_up(tab: BrowserTab, tool: Str, size: Int) {
  tab.click(tool)
  tab.type("Cloud size", "{size}")
}

pub fn drop_banana(tab: BrowserTab, x: F64, y: F64) {
  tab.click("Banana")
  dab(tab, x, y)
}

pub type Hand = mouse | finger | keyboard

// Begins a stroke at (560, 300), which is where the keys start.
pub fn put_down(tab: BrowserTab, hand: Hand) {
  tab.focus(canvas())
  (across, down) = on_screen(tab, 560, 300)
  match hand {
    :mouse => {
      tab.point_at(canvas(), across, down)
      tab.pointer_down()
    }
    :finger => tab.finger_down(canvas(), across, down)
    :keyboard => tab.key_down("space")
  }
}

// Takes that stroke on to the right. An arrow key goes 20 at a time.
pub fn slide(tab: BrowserTab, hand: Hand, from_x: Int, to_x: Int) {
  (across, down) = on_screen(tab, F64(to_x), 300)
  match hand {
    :mouse => tab.point_at(canvas(), across, down)
    :finger => tab.finger_move(canvas(), across, down)
    :keyboard => for _ in from_x..to_x by 20 { tab.press("right") }
  }
}

pub fn is_blown(tab: BrowserTab) -> Bool { tab.attribute("Whistle", "aria-pressed") == "true" }

// The roster's counts, from Huggins to Brolly.
pub fn falls_shown(tab: BrowserTab) -> List<Text> { tab.texts(css(".falls")) }

// There's a hollow wherever x and y are both 2 more than a multiple of 8.
pub fn is_inked(tab: BrowserTab, x: F64, y: F64) -> Bool { color_at(tab, x, y).r < 40 }

// Where the ground starts on the front page, which is 1200 units wide.
const printed_left = 40
const printed_top = 416

// Like `is_inked`, for the proof of the front page.
pub fn is_printed(tab: BrowserTab, x: F64, y: F64) -> Bool {
  scale = tab.bounding_box(css("#proof")).width / 1200.0
  (across, down) = (x + F64(printed_left), y + F64(printed_top))
  tab.color_at(css("#proof"), across * scale, down * scale).r < 40
}

// The saved photograph has two pixels to a unit.
pub fn in_photograph(x: Int, y: Int) -> (Int, Int) {
  (2 * (x + printed_left), 2 * (y + printed_top))
}

pub fn color_at(tab: BrowserTab, x: F64, y: F64) -> TestColor {
  (across, down) = on_screen(tab, x, y)
  tab.color_at(canvas(), across, down)
}

// The colors at points all over the canvas, for telling whether two moments look the same.
pub fn glance(tab: BrowserTab) -> List<TestColor> {
  tab.hover(css("h1"))
  wait(250ms)
  size = tab.bounding_box(canvas())
  List.filled_by(150, index => {
    across = (F64(index) * 0.618).floor_mod(1.0)
    tab.color_at(canvas(), across * (size.width - 1.0), F64(index) / 150.0 * size.height)
  })
}

pub fn saved_picture(tab: BrowserTab) -> List<u8> {
  earlier = tab.downloads().size
  tab.click("Save the photograph")
  expect becomes_true(10s, () => tab.downloads().size == earlier + 1)
  expect tab.downloads()[earlier].name == "titan-tribune.png"
  tab.downloads()[earlier].body
}

// The world that the next visit would open with.
pub fn kept_world(tab: BrowserTab) -> World {
  stored = tab.stored(:local, "picture") else panic("no picture is kept")
  keepsake = json.try_decode<Keepsake>(stored) else panic("it isn't a keepsake")
  keepsake.world(0) else panic("its levels are damaged")
}

// The hollows that the next visit would find dry, within `reach` of a line.
pub fn count_dry(tab: BrowserTab, from: Vector, to: Vector, reach: F64) -> Int {
  var dry = 0
  for hollow, level in kept_world(tab).ground.levels {
    if level == 0 and center_of(hollow).distance_to_segment(from, to) <= reach { dry += 1 }
  }

  dry
}

// Dabs at these places are too far apart to touch.
pub const places = [140.0, 420.0, 700.0, 980.0]

// The places at which the next visit would find a dab. The probes never keep all of one dry.
pub fn dabs_kept(tab: BrowserTab) -> List<Int> {
  var puddles = [0; 4]
  for hollow, level in kept_world(tab).ground.levels {
    if level > 0 { puddles[center_of(hollow).x.to_int_clamped() / 280] += 1 }
  }

  [0, 1, 2, 3].filter(place => puddles[place] > 0)
}

// The kept picture is a lake with a stripe along y = 300, whose only marks are probes' shadows.
pub fn expect_stripe(tab: BrowserTab, from_x: F64, to_x: F64, tone: u8) {
  var inside = List<u8>()
  for hollow, level in kept_world(tab).ground.levels {
    distance = center_of(hollow).distance_to_segment(xy(from_x, 300), xy(to_x, 300))
    if distance <= 95.0 { inside.push(level) }
    if distance > 105.0 { expect level == 255 }
  }

  expect inside.all(level => level == tone or level == 255)
  expect inside.count(level => level == 255) < 5 * 300
}

// Some hollows along the top of a stripe from (200, 300) to (800, 300).
pub fn count_dark(is_dark: fn(F64, F64) -> Bool) -> Int {
  List.filled_by(16, step => F64(202 + 40 * step)).count(x => is_dark(x, 218))
}
