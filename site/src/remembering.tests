// The rhythms that the page remembers when a tree regrows.
import test_tabs { BrowserTab, becomes_true, css, role, wait }
import ./page_steps {
  bough_grips, caption, counts, dialog_titles, finish_shaking, found_tempos, grip_branch,
  has_no_rhythms, is_chart_empty, open_page, open_round, open_small, open_window,
  records_in_orchard, rings_at, shake_at, slip, start_shaking, walk_to,
}

with test_tabs

test "case 1: each way of regrowing keeps the rhythms, and empties the chart" {
  set_time_limit(180s)
  tab = open_small()
  for tempo in [117, 93] { shake_at(tab, tempo) }
  expect not is_chart_empty(tab)
  for label in ["Regrow", "Take orders", "Regrow", "Pick freely"] {
    tab.click(label)
    expect counts(tab) == [41, 0, 0, 41] and is_chart_empty(tab)
    expect found_tempos(tab) == ["Blue 93", "Pink 117"] and tab.is_visible("2 of 5 rhythms found")
  }
}

test "case 4: rhythms from before and after regrowing add up, in the list and in the record" {
  set_time_limit(180s)
  tab = open_small()
  for tempo in [93, 143] { shake_at(tab, tempo) }
  tab.click("Regrow")
  for tempo in [74, 175] { shake_at(tab, tempo) }
  expect found_tempos(tab) == ["Blue 93", "Gold 143", "White 74", "Violet 175"]
  expect tab.is_visible("4 of 5 rhythms found")
    and records_in_orchard(tab)[0].ends_with(" · 4 rhythms")
}

test "case 5: another tree or a reload forgets the rhythms, and keeps the record" {
  set_time_limit(180s)
  tab = open_small()
  shake_at(tab, 93)
  expect found_tempos(tab) == ["Blue 93"]
  always(
    () => not tab.has_text(css(".tree-name"), "tree 13") or has_no_rhythms(tab),
    () => {
      walk_to(tab, "Upright Reinette")
      wait(1s)
    },
  )

  expect tab.address() == "/?tree=13" and has_no_rhythms(tab)
  walk_to(tab, "Round Pippin")
  expect has_no_rhythms(tab) and records_in_orchard(tab)[0].ends_with(" · 1 rhythm")
  shake_at(tab, 93)
  expect found_tempos(tab) == ["Blue 93"]
  tab.reload()
  expect has_no_rhythms(tab)
}

test "the caption doesn't speak of the last tree's rhythms" {
  set_time_limit(180s)
  tab = open_small()
  shake_at(tab, 93)
  expect caption(tab).contains("Try another tempo.")
  walk_to(tab, "Upright Reinette")
  expect caption(tab).contains("Grab any bough and shake it.")
}

test "the harvest's summary counts a rhythm that was found only before the tree regrew" {
  set_time_limit(300s)
  tab = open_small()
  scout_blue(tab)

  // A branch's rhythm can't be found while it's held.
  grip_branch(tab, :blue)
  shake_at(tab, 93)
  expect tab.texts(css(".branches small"))[0].starts_with("0 apples")
  tab.click("Next bough")
  for tempo in [74, 143, 117, 175] { shake_at(tab, tempo) }
  expect dialog_titles(tab) == ["The harvest is in"]
  expect tab.texts(css(".summary dd"))[1] == "5 of 5"
}

const blues_button = "Blue's rhythm, 93 a minute"

fn slider(tab: BrowserTab) -> Text? { tab.attribute("Tempo", "aria-valuetext") }

test "case 2: a tempo's button sets the slider, by pointer or keyboard, and shakes nothing" {
  set_time_limit(180s)
  tab = open_small()
  for tempo in [117, 93] { shake_at(tab, tempo) }
  for label in ["Regrow", "Take orders"] { tab.click(label) }
  tab.click(role(:button, "Pink's rhythm, 117 a minute"))
  wait(4s)
  expect slider(tab) == "117 shakes a minute" and tab.value("Tempo") == "57"
  expect tab.is_visible("Shake for me") and counts(tab) == [41, 0, 0, 41] and is_chart_empty(tab)

  tab.press_in("Next bough", "tab")
  expect tab.is_focused(blues_button)
  tab.press(each("enter", "space"))
  expect slider(tab) == "93 shakes a minute" and tab.is_visible("Shake for me")
  always(
    () => not tab.has_text(css("body"), "You found"),
    () => {
      tab.click("Shake for me")
      expect becomes_true(10s, () => tab.is_visible("Order 1, Blue, is filled: 3 stars."))
      wait(6s)
    },
  )
}

test "case 3: after Try again, the round's own tempos earn nine stars by their buttons" {
  set_time_limit(300s)
  tab = open_round()
  for tempo in [93, 74, 143] { shake_at(tab, tempo) }
  tab.click("Try again")
  expect slip(tab) == ["Order 1 of 3 Blue 0 of 4 no strays"]
  expect found_tempos(tab) == ["Blue 93", "Gold 143", "White 74"]
  for button in [blues_button, "White's rhythm, 74 a minute", "Gold's rhythm, 143 a minute"] {
    tab.click(button)
    tab.click("Shake for me")
    finish_shaking(tab)
  }

  expect tab.texts(css(".round dd")) == ["9 of 9", "9 of 9"]
}

// Finds Blue's rhythm, and regrows the tree.
fn scout_blue(tab: BrowserTab) {
  shake_at(tab, 93)
  tab.click("Regrow")
}

test "case 6: the steady hand takes up a button's tempo, and goes on from the same bough" {
  set_time_limit(180s)
  tab = open_page()
  scout_blue(tab)
  start_shaking(tab, 54)
  wait(1s)
  tab.click(blues_button)
  expect becomes_true(8s, () => tab.texts(css("li.alone strong")) == ["Blue"])
  expect slider(tab) == "93 shakes a minute"
  tab.click("Stop shaking")
  wait(2s)
  expect rings_at(tab, bough_grips()) == [true, false, false]
}

test "a button leaves the grip on a branch too, whether or not it's being shaken" {
  set_time_limit(180s)
  tab = open_small()
  scout_blue(tab)
  grip_branch(tab, :blue)
  tab.click(blues_button)
  start_shaking(tab, 54)
  tab.click(blues_button)
  expect becomes_true(8s, () => caption(tab).contains("You're holding Blue itself."))
}

test "a button fits a finger, and neither moves the rows nor covers a meter" {
  set_time_limit(180s)
  tab = open_window(320, 568, has_touch: each(true, false))
  heights = tab.bounding_boxes(css(".branches li")).map(row => row.height)
  shake_at(tab, 117)
  tab.click("Regrow")
  expect tab.bounding_boxes(css(".branches li")).map(row => row.height) == heights
  button = tab.bounding_box(css(".found"))
  expect min(button.width, button.height) >= 24.0 and not tab.overflows_horizontally(css("aside"))
  expect not tab.bounding_boxes(css(".swing")).any(meter => meter.overlaps(button))
}

test "the help says that rhythms are kept, and that a tempo can be pressed" {
  set_time_limit(120s)
  tab = open_page()
  tab.click("Help")
  expect tab.has_text(css("dialog"), "stays in the list of branches when the same tree regrows.")
  expect tab.has_text(css("dialog"), "Press its tempo there to set the slider to it.")
}
