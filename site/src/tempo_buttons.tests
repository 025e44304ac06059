// The button that each found tempo has in the list of branches.
import test_tabs { BrowserTab, becomes_true, css, role, wait }
import ./page_steps {
  bough_grips, caption, counts, finish_shaking, found_tempos, grip_branch, is_chart_empty,
  open_page, open_round, open_small, open_window, rings_at, scout_blue, shake_at, slip,
  start_shaking,
}

with test_tabs

const blues_button = "Blue's rhythm, 93 a minute"

fn slider(tab: BrowserTab) -> Text? { tab.attribute("Tempo", "aria-valuetext") }

test "a tempo's button sets the slider, by pointer or keyboard, and shakes nothing" {
  set_time_limit(180s)
  tab = open_small()
  for tempo in [117, 93] { shake_at(tab, tempo) }
  for label in ["Regrow", "Take orders"] { tab.click(label) }
  tab.click(role(:button, "Pink's rhythm, 117 a minute"))
  wait(4s)
  expect slider(tab) == "117 shakes a minute" and tab.value("Tempo") == "57"
  expect tab.is_visible("Shake for me") and counts(tab) == [41, 0, 0, 41] and is_chart_empty(tab)

  tab.press_in("Next bough", "tab")
  expect tab.is_focused(blues_button)
  tab.press(each("enter", "space"))
  expect slider(tab) == "93 shakes a minute" and tab.is_visible("Shake for me")
  always(
    () => not tab.has_text(css("body"), "You found"),
    () => {
      tab.click("Shake for me")
      expect becomes_true(10s, () => tab.is_visible("Order 1, Blue, is filled: 3 stars."))
      wait(6s)
    },
  )
}

test "after Try again, the round's own tempos earn nine stars by their buttons" {
  set_time_limit(300s)
  tab = open_round()
  for tempo in [93, 74, 143] { shake_at(tab, tempo) }
  tab.click("Try again")
  expect slip(tab) == ["Order 1 of 3 Blue 0 of 4 no strays"]
  expect found_tempos(tab) == ["Blue 93", "Gold 143", "White 74"]
  for button in [blues_button, "White's rhythm, 74 a minute", "Gold's rhythm, 143 a minute"] {
    tab.click(button)
    tab.click("Shake for me")
    finish_shaking(tab)
  }

  expect tab.texts(css(".round dd")) == ["9 of 9", "9 of 9"]
}

test "the steady hand takes up a button's tempo, and goes on from the same bough" {
  set_time_limit(180s)
  tab = open_page()
  scout_blue(tab)
  start_shaking(tab, 54)
  wait(1s)
  tab.click(blues_button)
  expect becomes_true(8s, () => tab.texts(css("li.alone strong")) == ["Blue"])
  expect slider(tab) == "93 shakes a minute"
  tab.click("Stop shaking")
  wait(2s)
  expect rings_at(tab, bough_grips()) == [true, false, false]
}

test "a button leaves the grip on a branch too, whether or not it's being shaken" {
  set_time_limit(180s)
  tab = open_small()
  scout_blue(tab)
  grip_branch(tab, :blue)
  tab.click(blues_button)
  start_shaking(tab, 54)
  tab.click(blues_button)
  expect becomes_true(8s, () => caption(tab).contains("You're holding Blue itself."))
}

test "a button fits a finger, and neither moves the rows nor covers a meter" {
  set_time_limit(180s)
  tab = open_window(320, 568, has_touch: each(true, false))
  heights = tab.bounding_boxes(css(".branches li")).map(row => row.height)
  shake_at(tab, 117)
  tab.click("Regrow")
  expect tab.bounding_boxes(css(".branches li")).map(row => row.height) == heights
  button = tab.bounding_box(css(".found"))
  expect min(button.width, button.height) >= 24.0 and not tab.overflows_horizontally(css("aside"))
  expect not tab.bounding_boxes(css(".swing")).any(meter => meter.overlaps(button))
}

test "the help says that rhythms are kept, and that a tempo can be pressed" {
  set_time_limit(120s)
  tab = open_page()
  tab.click("Help")
  expect tab.has_text(css("dialog"), "stays in the list of branches when the same tree regrows.")
  expect tab.has_text(css("dialog"), "Press its tempo there to set the slider to it.")
}
