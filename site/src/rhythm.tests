import test_tabs { BrowserTab, wait }
import ./page_steps { counts, hold_at, open_page, picture, pixel_of, start_shaking, tempo_shown }
import ./plane { Vector, xy }

with test_tabs

// Drags from side to side about a point, at 75 shakes a minute, and keeps hold.
fn shake_by_hand(tab: BrowserTab, point: Vector, shakes: Int) {
  pixel = pixel_of(tab, point)
  hold_at(tab, point)
  for _ in 0..shakes {
    for side in [30.0, -30.0] {
      tab.point_at(picture(), pixel.x + side, pixel.y)
      wait(400ms)
    }
  }
}

test "the scale follows a hand's rhythm, and stays there for the steady hand" {
  set_time_limit(120s)
  tab = open_page()
  shake_by_hand(tab, xy(0.0, 1.3), 2)
  tab.pointer_up()
  tab.click("Shake for me")
  wait(200ms)
  expect tempo_shown(tab) == 76 and tab.value("Tempo") == "42"
}

test "the steady hand takes up a new tempo, and goes on shaking at the next bough" {
  set_time_limit(120s)
  tab = open_page()
  start_shaking(tab, 360)
  wait(2s)
  expect tempo_shown(tab) == 360 and counts(tab)[0] == 41
  tab.type("Tempo", "42")
  tab.click("Next bough")
  wait(5s)
  expect counts(tab)[0] < 41
  tab.click("Stop shaking")
  expect tab.is_visible("Shake for me")
}

test "grabbing the tree takes over from the steady hand" {
  set_time_limit(120s)
  tab = open_page()
  tab.click("Shake for me")
  expect tab.is_visible("Stop shaking")
  hold_at(tab, xy(0.0, 1.0))
  expect tab.is_visible("Shake for me")
  expect tab.is_visible("Now shake it to and fro, and keep a steady beat.")
}
