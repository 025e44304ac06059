// What slow heaves do to a laden tree, however abrupt they are.
import test_tabs { BrowserTab, css, wait }
import ./helpers { counts, open_page, point_at }
import ./plane { xy }

// Holds the trunk, and flicks the pointer past a full pull to each side in turn.
fn flick_trunk(tab: BrowserTab, rest: Duration, heaves: Int) {
  point_at(tab, xy(0.0, 1.3))
  tab.pointer_down()
  for _ in 0..heaves {
    for side in [0.45, -0.45] {
      point_at(tab, xy(side, 1.3))
      wait(rest)
    }
  }
}

test "flicking tree 7's trunk 24 times a minute drops no fruit" with test_tabs {
  set_time_limit(120s)
  tab = open_page("/?tree=7")
  flick_trunk(tab, 1.25s, 8)
  expect tab.texts(css(".tempo")) == ["24 shakes a minute"]
  expect tab.has_text(css(".caption"), "Slow heaves rock the trunk")
  expect counts(tab) == [40, 0, 0, 40]
}

test "flicking tree 14's trunk 30 times a minute, and letting go, drops no fruit" with test_tabs {
  set_time_limit(120s)
  tab = open_page("/?tree=14")
  flick_trunk(tab, 1s, 10)
  expect tab.texts(css(".tempo")) == ["30 shakes a minute"]
  tab.pointer_up()
  wait(5s)
  expect counts(tab) == [39, 0, 0, 39]
}
