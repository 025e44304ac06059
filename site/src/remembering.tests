// The rhythms that the page remembers when a tree regrows.
import test_tabs { BrowserTab, css, wait }
import ./grow
import ./helpers { counts, open_page, point_at, shake_at }
import ./tree { Ribbon, Spot }

with test_tabs

// Opens the page in a window that's quick to paint.
fn open_small() -> BrowserTab {
  tab = open_page()
  tab.resize(640, 400)
  tab
}

// Each branch in the list that has a tempo, as in "Blue 93".
fn tempos(tab: BrowserTab) -> List<Text> {
  names = tab.texts(css(".branches li:has(.found) strong"))
  figures = tab.texts(css(".branches .found"))
  List.filled_by(names.size, i => "{names[i]} {figures[i]}")
}

fn has_none(tab: BrowserTab) -> Bool {
  tab.is_visible("0 of 5 rhythms found") and tempos(tab) == []
}

fn is_chart_empty(tab: BrowserTab) -> Bool {
  tab.count(css(".bar[height='0.6'][fill='#66806b']")) == 97
}

fn first_record(tab: BrowserTab) -> Text {
  tab.click("Orchard")
  record = tab.texts(css(".trees small"))[0]
  tab.click("Close")
  record
}

fn walk_to(tab: BrowserTab, name: Str) {
  tab.click("Orchard")
  tab.click(name)
}

test "case 1: each way of regrowing keeps the rhythms, and empties the chart" {
  set_time_limit(180s)
  tab = open_small()
  for tempo in [117, 93] { shake_at(tab, tempo) }
  expect not is_chart_empty(tab)
  for label in ["Regrow", "Take orders", "Regrow", "Pick freely"] {
    tab.click(label)
    expect counts(tab) == [41, 0, 0, 41] and is_chart_empty(tab)
    expect tempos(tab) == ["Blue 93", "Pink 117"] and tab.is_visible("2 of 5 rhythms found")
  }
}

test "case 4: rhythms from before and after regrowing add up, in the list and in the record" {
  set_time_limit(180s)
  tab = open_small()
  for tempo in [93, 143] { shake_at(tab, tempo) }
  tab.click("Regrow")
  for tempo in [74, 175] { shake_at(tab, tempo) }
  expect tempos(tab) == ["Blue 93", "Gold 143", "White 74", "Violet 175"]
  expect tab.is_visible("4 of 5 rhythms found") and first_record(tab).ends_with(" · 4 rhythms")
}

test "case 5: another tree or a reload forgets the rhythms, and keeps the record" {
  set_time_limit(180s)
  tab = open_small()
  shake_at(tab, 93)
  expect tempos(tab) == ["Blue 93"]
  always(
    () => not tab.has_text(css(".tree-name"), "tree 13") or has_none(tab),
    () => {
      walk_to(tab, "Upright Reinette")
      wait(1s)
    },
  )

  expect tab.address() == "/?tree=13" and has_none(tab)
  walk_to(tab, "Round Pippin")
  expect has_none(tab) and first_record(tab).ends_with(" · 1 rhythm")
  shake_at(tab, 93)
  expect tempos(tab) == ["Blue 93"]
  tab.reload()
  expect has_none(tab)
}

test "the caption doesn't speak of the last tree's rhythms" {
  set_time_limit(180s)
  tab = open_small()
  shake_at(tab, 93)
  expect tab.has_text(css(".caption"), "Try another tempo.")
  walk_to(tab, "Upright Reinette")
  expect tab.has_text(css(".caption"), "Grab any bough and shake it.")
}

// Grips a branch of the first tree, and leaves that grip for the steady hand.
fn grip_branch(tab: BrowserTab, ribbon: Ribbon) {
  tree = grow.from_seed(1)
  point_at(tab, tree.point(Spot { limb: tree.branches[Int(ribbon)], along: 0.7 }))
  tab.pointer_down()
  tab.pointer_up()
}

test "the harvest's summary counts a rhythm that was found only before the tree regrew" {
  set_time_limit(300s)
  tab = open_small()
  shake_at(tab, 93)
  tab.click("Regrow")

  // A branch's rhythm can't be found while it's held.
  grip_branch(tab, :blue)
  shake_at(tab, 93)
  expect tab.texts(css(".branches small"))[0].starts_with("0 apples")
  tab.click("Next bough")
  for tempo in [74, 143, 117, 175] { shake_at(tab, tempo) }
  expect tab.texts(css("dialog h2")) == ["The harvest is in"]
  expect tab.texts(css(".summary dd"))[1] == "5 of 5"
}
