import test_tabs { BrowserTab, becomes_true, css, wait }
import ./page_steps { dialog_titles, open_round, shake_at, slip, start_shaking, walk_to }

with test_tabs

fn showing(tab: BrowserTab) -> List<Text> { tab.texts(css(".toast > :not(button)")) }

// Each announcement in the next `seconds`, and for how many tenths of a second it shows.
fn watch(tab: BrowserTab, seconds: Int) -> Map<Text, Int> {
  var tenths = Map<Text, Int>()
  for _ in 0..10 * seconds {
    for text in showing(tab) { tenths.get_or_insert(text, 0) += 1 }
    wait(100ms)
  }

  tenths
}

test "an order that's missed as it opens is announced too" {
  set_time_limit(180s)
  tab = open_round()
  shake_at(tab, 74)
  expect slip(tab) == ["Order 1 of 3 Blue 0 of 4 9 strays"]
  start_shaking(tab, 93)
  expect becomes_true(10s, () => tab.is_visible("Order 1, Blue, is filled: 2 stars."))
  expect slip(tab) == ["Order 3 of 3 Gold 0 of 6 no strays"]
  wait(3s)
  expect tab.is_visible("Order 2, White, is missed: 0 stars.")
}

const blue_filled = "Order 1, Blue, is filled: 2 stars."
const white_missed = "Order 2, White, is missed: 0 stars."
const blue_found = "You found Blue's rhythm: 93 a minute."

test "three that come together show in turn, and none shows with the summary" {
  set_time_limit(300s)
  tab = open_round()
  tab.resize(390, 700)
  always(
    () => tab.count(css(".toast")) + tab.count(css("dialog")) <= 1,
    () => {
      shake_at(tab, 74)
      start_shaking(tab, 93)
      var tenths = watch(tab, 10)
      tab.click("Stop shaking")
      for text, more in watch(tab, 7) { tenths.get_or_insert(text, 0) += more }
      expect tenths.keys() == [blue_filled, white_missed, blue_found]
      expect tenths.all((_, count) => 29 <= count <= 31)

      start_shaking(tab, 143)
      expect becomes_true(10s, () => slip(tab) == ["The round is over 5 of 9 stars"])
      wait(1s)
      expect showing(tab).size == 1
      wait(10s)
      expect dialog_titles(tab) == ["The round is over"]
      tab.click("Stay here")
      expect watch(tab, 4).is_empty()
    },
  )
}

// Stops with the first of those three announcements showing, and the other two waiting.
fn open_with_backlog() -> BrowserTab {
  tab = open_round()
  shake_at(tab, 74)
  start_shaking(tab, 93)
  expect becomes_true(
    10s,
    () => tab.is_visible("2 of 5 rhythms found") and slip(tab)[0].contains("Gold"),
  )
  tab.click("Stop shaking")
  expect showing(tab) == [blue_filled]
  tab
}

test "regrowing or leaving the tree clears those that are left" {
  set_time_limit(300s)
  tab = open_with_backlog()
  match each("Regrow", "Pick freely", "Orchard") {
    "Orchard" => walk_to(tab, "Upright Reinette")
    label => tab.click(label)
  }

  expect watch(tab, 4).is_empty()
}

test "the × is an announcement's only button, and brings on the next at once" {
  set_time_limit(180s)
  tab = open_with_backlog()

  // After a key is pressed, a toast that has a button would name the key that leads to it.
  tab.press("right")
  expect tab.texts(css(".toast > *")) == [blue_filled, "×"]
  tab.tap("Dismiss")
  expect showing(tab) == [white_missed]
  expect watch(tab, 7).keys() == [white_missed, blue_found] and showing(tab) == []
}

test "one stays while it's pointed at, and the rest wait for it" {
  set_time_limit(180s)
  tab = open_with_backlog()
  tab.hover(css(".toast"))
  expect watch(tab, 5).keys() == [blue_filled]
  tab.hover("Shake for me")
  expect watch(tab, 10).keys() == [blue_filled, white_missed, blue_found] and showing(tab) == []
}

test "clearing one that's pointed at holds up none that come later" {
  set_time_limit(180s)
  tab = open_with_backlog()
  tab.hover(css(".toast"))
  tab.press("t")
  start_shaking(tab, 117)
  expect watch(tab, 10).keys() == ["You found Pink's rhythm: 117 a minute."] and showing(tab) == []
}
