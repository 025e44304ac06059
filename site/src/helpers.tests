// Steps and questions that the page tests share, in the orchard's meters.
import test_tabs { BrowserTab, TestColor, css, open_blank_tab, wait }
import ./camera { Camera }
import ./plane { Vector }

// Opens the page with few frames a second, which makes a long wait quick.
pub fn open_page(address: Str = "/") -> BrowserTab {
  tab = open_blank_tab()
  tab.set_frame_rate(10)
  tab.visit(address)
  wait(200ms)
  tab
}

pub fn picture() -> Text { css("#tree") }

pub fn pixel_of(tab: BrowserTab, point: Vector) -> Vector {
  box = tab.bounding_box(picture())
  Camera { width: box.width, height: box.height }.to_pixel(point)
}

pub fn point_at(tab: BrowserTab, point: Vector) {
  pixel = pixel_of(tab, point)
  tab.point_at(picture(), pixel.x, pixel.y)
}

pub fn color_at(tab: BrowserTab, point: Vector) -> TestColor {
  pixel = pixel_of(tab, point)
  tab.color_at(picture(), pixel.x, pixel.y)
}
