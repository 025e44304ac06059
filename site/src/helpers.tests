// Steps and questions that the page tests share, in the orchard's meters.
import test_tabs { BrowserTab, TestColor, becomes_true, css, open_blank_tab, wait }
import ./camera { Camera }
import ./plane { Vector, xy }
import ./tempo { notch_near }

// Opens the page in a small window with few frames a second, which makes a long wait quick.
pub fn open_page(address: Str = "/") -> BrowserTab {
  tab = open_blank_tab()
  tab.resize(960, 600)
  tab.set_frame_rate(10)
  tab.visit(address)
  wait(200ms)
  tab
}

pub fn picture() -> Text { css("#tree") }

pub fn pixel_of(tab: BrowserTab, point: Vector) -> Vector {
  box = tab.bounding_box(picture())
  Camera { width: box.width, height: box.height }.to_pixel(point)
}

pub fn point_at(tab: BrowserTab, point: Vector) {
  pixel = pixel_of(tab, point)
  tab.point_at(picture(), pixel.x, pixel.y)
}

pub fn color_at(tab: BrowserTab, point: Vector) -> TestColor {
  pixel = pixel_of(tab, point)
  tab.color_at(picture(), pixel.x, pixel.y)
}

// Whether the white ring that invites a grab is drawn round a point.
pub fn is_ringed(tab: BrowserTab, point: Vector) -> Bool {
  color = color_at(tab, point + xy(0.0, 0.16))
  min(color.r, color.b) > 220
}

// Drags from side to side about a point, at 75 shakes a minute, and keeps hold.
pub fn shake_by_hand(tab: BrowserTab, point: Vector, shakes: Int) {
  pixel = pixel_of(tab, point)
  tab.point_at(picture(), pixel.x, pixel.y)
  tab.pointer_down()
  for _ in 0..shakes {
    for side in [30.0, -30.0] {
      tab.point_at(picture(), pixel.x + side, pixel.y)
      wait(400ms)
    }
  }
}

// The hanging, falling and gathered apples, and the whole crop.
pub fn counts(tab: BrowserTab) -> List<Int> {
  tab.texts(css(".sum dd")).map(text => text.to_int() else panic("a count isn't a number"))
}

// Opens the page in a window that's quick to paint, and starts a round.
pub fn open_round(address: Str = "/") -> BrowserTab {
  tab = open_page(address: address)
  tab.resize(640, 400)
  tab.click("Take orders")
  tab
}

// A tree's button in the orchard, whose whole name has its record too.
pub fn tree_named(name: Str) -> Text { css(".trees button", showing: name) }

pub fn slip(tab: BrowserTab) -> List<Text> { tab.texts(css(".slip")) }

pub fn start_shaking(tab: BrowserTab, per_minute: Int) {
  tab.type("Tempo", "{notch_near(F64(per_minute) / 60.0)}")
  tab.click("Shake for me")
}

// Runs Shake for me for ten seconds and waits for three, unless a summary appears.
pub fn shake_at(tab: BrowserTab, per_minute: Int) {
  start_shaking(tab, per_minute)
  finish_shaking(tab)
}

pub fn finish_shaking(tab: BrowserTab) {
  if becomes_true(10s, () => tab.count(css("dialog")) > 0) { return }
  tab.click("Stop shaking")
  wait(3s)
}
