// The rhythms that the page remembers when a tree regrows.
import test_tabs { BrowserTab, becomes_true, css, open_blank_tab, role, wait }
import ./grow
import ./harvest_steps { on_branch }
import ./helpers {
  counts, finish_shaking, is_ringed, open_page, open_round, point_at, shake_at, slip, start_shaking,
  tree_named,
}
import ./tree { Ribbon }

with test_tabs

// Opens the page in a window that's quick to paint.
fn open_small(address: Str = "/") -> BrowserTab {
  tab = open_page(address: address)
  tab.resize(640, 400)
  tab
}

// Each branch in the list that has a tempo, as in "Blue 93".
fn tempos(tab: BrowserTab) -> List<Text> {
  names = tab.texts(css(".branches li:has(.found) strong"))
  figures = tab.texts(css(".branches .found"))
  List.filled_by(names.size, i => "{names[i]} {figures[i]}")
}

fn has_none(tab: BrowserTab) -> Bool {
  tab.is_visible("0 of 5 rhythms found") and tempos(tab) == []
}

fn is_chart_empty(tab: BrowserTab) -> Bool {
  tab.count(css(".bar[height='0.6'][fill='#66806b']")) == 97
}

fn first_record(tab: BrowserTab) -> Text {
  tab.click("Orchard")
  record = tab.texts(css(".trees small"))[0]
  tab.click("Close")
  record
}

fn walk_to(tab: BrowserTab, name: Str) {
  tab.click("Orchard")
  tab.click(tree_named(name))
}

test "case 1: each way of regrowing keeps the rhythms, and empties the chart" {
  set_time_limit(180s)
  tab = open_small()
  for tempo in [117, 93] { shake_at(tab, tempo) }
  expect not is_chart_empty(tab)
  for label in ["Regrow", "Take orders", "Regrow", "Pick freely"] {
    tab.click(label)
    expect counts(tab) == [41, 0, 0, 41] and is_chart_empty(tab)
    expect tempos(tab) == ["Blue 93", "Pink 117"] and tab.is_visible("2 of 5 rhythms found")
  }
}

test "case 4: rhythms from before and after regrowing add up, in the list and in the record" {
  set_time_limit(180s)
  tab = open_small()
  for tempo in [93, 143] { shake_at(tab, tempo) }
  tab.click("Regrow")
  for tempo in [74, 175] { shake_at(tab, tempo) }
  expect tempos(tab) == ["Blue 93", "Gold 143", "White 74", "Violet 175"]
  expect tab.is_visible("4 of 5 rhythms found") and first_record(tab).ends_with(" · 4 rhythms")
}

test "case 5: another tree or a reload forgets the rhythms, and keeps the record" {
  set_time_limit(180s)
  tab = open_small()
  shake_at(tab, 93)
  expect tempos(tab) == ["Blue 93"]
  always(
    () => not tab.has_text(css(".tree-name"), "tree 13") or has_none(tab),
    () => {
      walk_to(tab, "Upright Reinette")
      wait(1s)
    },
  )

  expect tab.address() == "/?tree=13" and has_none(tab)
  walk_to(tab, "Round Pippin")
  expect has_none(tab) and first_record(tab).ends_with(" · 1 rhythm")
  shake_at(tab, 93)
  expect tempos(tab) == ["Blue 93"]
  tab.reload()
  expect has_none(tab)
}

test "the caption doesn't speak of the last tree's rhythms" {
  set_time_limit(180s)
  tab = open_small()
  shake_at(tab, 93)
  expect tab.has_text(css(".caption"), "Try another tempo.")
  walk_to(tab, "Upright Reinette")
  expect tab.has_text(css(".caption"), "Grab any bough and shake it.")
}

// Grips a branch of the first tree, and leaves that grip for the steady hand.
fn grip_branch(tab: BrowserTab, ribbon: Ribbon) {
  tree = grow.from_seed(1)
  point_at(tab, tree.point(on_branch(tree, ribbon, 0.7)))
  tab.pointer_down()
  tab.pointer_up()
}

test "the harvest's summary counts a rhythm that was found only before the tree regrew" {
  set_time_limit(300s)
  tab = open_small()
  scout_blue(tab)

  // A branch's rhythm can't be found while it's held.
  grip_branch(tab, :blue)
  shake_at(tab, 93)
  expect tab.texts(css(".branches small"))[0].starts_with("0 apples")
  tab.click("Next bough")
  for tempo in [74, 143, 117, 175] { shake_at(tab, tempo) }
  expect tab.texts(css("dialog h2")) == ["The harvest is in"]
  expect tab.texts(css(".summary dd"))[1] == "5 of 5"
}

const blues_button = "Blue's rhythm, 93 a minute"

fn slider(tab: BrowserTab) -> Text? { tab.attribute("Tempo", "aria-valuetext") }

test "case 2: a tempo's button sets the slider, by pointer or keyboard, and shakes nothing" {
  set_time_limit(180s)
  tab = open_small()
  for tempo in [117, 93] { shake_at(tab, tempo) }
  for label in ["Regrow", "Take orders"] { tab.click(label) }
  tab.click(role(:button, "Pink's rhythm, 117 a minute"))
  wait(4s)
  expect slider(tab) == "117 shakes a minute" and tab.value("Tempo") == "57"
  expect tab.is_visible("Shake for me") and counts(tab) == [41, 0, 0, 41] and is_chart_empty(tab)

  tab.press_in("Next bough", "tab")
  expect tab.is_focused(blues_button)
  tab.press(each("enter", "space"))
  expect slider(tab) == "93 shakes a minute" and tab.is_visible("Shake for me")
  always(
    () => not tab.has_text(css("body"), "You found"),
    () => {
      tab.click("Shake for me")
      expect becomes_true(10s, () => tab.is_visible("Order 1, Blue, is filled: 3 stars."))
      wait(6s)
    },
  )
}

test "case 3: after Try again, the round's own tempos earn nine stars by their buttons" {
  set_time_limit(300s)
  tab = open_round()
  for tempo in [93, 74, 143] { shake_at(tab, tempo) }
  tab.click("Try again")
  expect slip(tab) == ["Order 1 of 3 Blue 0 of 4 no strays"]
  expect tempos(tab) == ["Blue 93", "Gold 143", "White 74"]
  for button in [blues_button, "White's rhythm, 74 a minute", "Gold's rhythm, 143 a minute"] {
    tab.click(button)
    tab.click("Shake for me")
    finish_shaking(tab)
  }

  expect tab.texts(css(".round dd")) == ["9 of 9", "9 of 9"]
}

// Finds Blue's rhythm, and regrows the tree.
fn scout_blue(tab: BrowserTab) {
  shake_at(tab, 93)
  tab.click("Regrow")
}

test "case 6: the steady hand takes up a button's tempo, and goes on from the same bough" {
  set_time_limit(180s)
  tab = open_page()
  scout_blue(tab)
  start_shaking(tab, 54)
  wait(1s)
  tab.click(blues_button)
  expect becomes_true(8s, () => tab.texts(css("li.alone strong")) == ["Blue"])
  expect slider(tab) == "93 shakes a minute"
  tab.click("Stop shaking")
  wait(2s)
  boughs = grow.from_seed(1).limbs.filter(limb => limb.rank == :bough)
  expect boughs.map(bough => is_ringed(tab, bough.curve.point(0.7))) == [true, false, false]
}

test "a button leaves the grip on a branch too, whether or not it's being shaken" {
  set_time_limit(180s)
  tab = open_small()
  scout_blue(tab)
  grip_branch(tab, :blue)
  tab.click(blues_button)
  start_shaking(tab, 54)
  tab.click(blues_button)
  expect becomes_true(8s, () => tab.has_text(css(".caption"), "You're holding Blue itself."))
}

test "a rhythm that's found once its branch is bare still fills that branch's order" {
  set_time_limit(180s)
  tab = open_small()
  grip_branch(tab, :blue)
  shake_at(tab, 93)
  tab.click("Next bough")
  shake_at(tab, 117)
  tab.click("Take orders")
  expect tempos(tab) == ["Blue 93", "Pink 117"]
  tab.click(blues_button)
  tab.click("Shake for me")
  expect becomes_true(10s, () => tab.is_visible("Order 1, Blue, is filled: 3 stars."))
}

test "one shake that finds two rhythms gives each branch its own" {
  set_time_limit(180s)
  tab = open_small(address: "/?tree=13")
  shake_at(tab, 87)
  expect tempos(tab) == ["White 98", "Violet 78"]
}

test "a shake that's too slow to loosen anything is told the branch's own tempo" {
  set_time_limit(180s)
  tab = open_small()
  start_shaking(tab, 62)
  expect becomes_true(10s, () => tab.count(css(".toast")) == 1)
  expect tab.is_visible("You found White's rhythm: 74 a minute.")
  finish_shaking(tab)
  expect tempos(tab) == ["White 74"] and counts(tab) == [41, 0, 0, 41]
}

test "a sweep of the slider leaves each branch that it finds with its own tempo" {
  set_time_limit(180s)
  tab = open_small(address: "/?tree=4")
  start_shaking(tab, 54)
  for _ in 0..50 {
    wait(250ms)
    tab.press("right")
  }

  for label in ["Stop shaking", "Take orders"] { tab.click(label) }
  own: List<Text> = ["Blue 117", "Gold 93", "Pink 143", "White 76", "Violet 180"]
  expect tempos(tab).filter(shown => not own.has(shown)) == []
  tab.click("White's rhythm, 76 a minute")
  tab.click("Shake for me")
  expect becomes_true(10s, () => tab.is_visible("Order 1, White, is filled: 3 stars."))
}

test "a button fits a finger, and neither moves the rows nor covers a meter" {
  set_time_limit(180s)
  tab = open_blank_tab()
  if each(true, false) { tab.add_touch_screen() }
  tab.resize(320, 568)
  tab.set_frame_rate(10)
  tab.visit("/")
  heights = tab.bounding_boxes(css(".branches li")).map(row => row.height)
  shake_at(tab, 117)
  tab.click("Regrow")
  expect tab.bounding_boxes(css(".branches li")).map(row => row.height) == heights
  button = tab.bounding_box(css(".found"))
  expect min(button.width, button.height) >= 24.0 and not tab.overflows_horizontally(css("aside"))
  expect not tab.bounding_boxes(css(".swing")).any(meter => meter.overlaps(button))
}

test "the help says that rhythms are kept, and that a tempo can be pressed" {
  set_time_limit(120s)
  tab = open_page()
  tab.click("Help")
  expect tab.has_text(css("dialog"), "stays in the list of branches when the same tree regrows.")
  expect tab.has_text(css("dialog"), "Press its tempo there to set the slider to it.")
}
