// When the summary of a round or of a harvest appears, and what it says.
import test_tabs { css, wait }
import ./page_steps {
  counts, dialog_titles, end_round, open_round, round_summary, shake_at, slip, stars_in_orchard,
}

with test_tabs

test "after Stay here the rest is picked freely, and ends in the harvest's own summary" {
  set_time_limit(300s)
  tab = open_round()
  for tempo in [74, 143, 93] { shake_at(tab, tempo) }
  before = round_summary(tab)
  tab.click("Stay here")
  expect tab.is_visible("Shake for me") and counts(tab)[0] > 0

  // Blue goes last, since its last five hold until the whole tree has been thinned.
  for tempo in [117, 175, 96] { shake_at(tab, tempo) }
  expect dialog_titles(tab) == ["The harvest is in"]
  expect before[2] == ["2 of 9", "2 of 9"] and slip(tab) == ["The round is over 2 of 9 stars"]
  tab.click("Try again")
  expect slip(tab) == ["Order 1 of 3 Blue 0 of 4 no strays"]
}

test "a round that leaves the tree bare has only its own summary" {
  set_time_limit(300s)
  tab = open_round()
  for tempo in [74, 143, 117, 175, 96] { shake_at(tab, tempo) }
  expect counts(tab)[0] == 0
  wait(each(0s, 5s))
  expect round_summary(tab)[2] == ["2 of 9", "2 of 9"]
  tab.click("Stay here")
  wait(5s)
  expect counts(tab) == [0, 0, 41, 41] and tab.count(css("dialog")) == 0
}

test "regrowing just after the last order closes calls off the summary" {
  set_time_limit(300s)
  tab = open_round()
  end_round(tab, [74, 143, 93], 2)
  tab.click("Regrow")
  wait(3s)
  expect tab.count(css("dialog")) == 0 and stars_in_orchard(tab)[0] == "2 of 135 stars"
}
