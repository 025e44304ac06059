// What one tug does to a laden tree.
import test_tabs { BrowserTab, css, wait }
import ./grow
import ./hand { Hand }
import ./helpers { counts, open_page, point_at }
import ./tree { Ribbon, Spot }

// Pulls the first tree's Gold fully aside for four seconds, and keeps hold.
fn pull_gold(tab: BrowserTab) {
  tree = grow.from_seed(1)
  grip = Spot { limb: tree.branches[Int(Ribbon.gold)], along: 0.9 }
  point_at(tab, tree.point(grip))
  tab.pointer_down()
  point_at(tab, tree.point(grip) + Hand(tree, grip).across)
  wait(4s)
  expect tab.count(css("#tree.held")) == 1
}

fn gold_meter(tab: BrowserTab) -> Int {
  percent = tab.attribute(css("[aria-label='Gold swing']"), "aria-valuenow")?.to_int()
  percent else panic("the meter has no figure")
}

test "Gold swings when it's pulled aside and let go, but keeps its apples" with test_tabs {
  set_time_limit(120s)
  tab = open_page()
  pull_gold(tab)
  held = gold_meter(tab)
  tab.pointer_up()
  wait(1s)
  expect held < 5 and gold_meter(tab) > 15
  wait(4s)
  expect counts(tab) == [41, 0, 0, 41] and tab.is_visible("0 of 5 rhythms found")
}

test "Gold keeps its apples when Shake for me takes over from a pull" with test_tabs {
  set_time_limit(120s)
  tab = open_page()
  tab.type("Tempo", "0")
  pull_gold(tab)
  tab.press("s")
  wait(10s)
  expect tab.is_visible("Stop shaking") and tab.texts(css(".tempo")) == ["23 shakes a minute"]
  expect counts(tab) == [41, 0, 0, 41]
}
