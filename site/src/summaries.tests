// When the summary of a round or of a harvest appears, and what it says.
import test_tabs { css, wait }
import ./orchard { Best }
import ./page_steps {
  caption, counts, dialog_titles, end_round, has_no_rhythms, open_round, open_small, round_summary,
  shake_at, slip, stars_in_orchard, store_records,
}

with test_tabs

test "the harvest's summary compares the catch with the best at that tree" {
  set_time_limit(300s)
  (bests, verdict): (List<Best>, Text) = each(
    ([], "That's your best at the Round Pippin. To catch more, loosen a few at a time."),
    ([Best { tree: 1, caught: 41 }], "Your best at the Round Pippin is 41."),
  )

  tab = open_small()
  if not bests.is_empty() { store_records(tab, bests) }
  for tempo in [74, 143, 117, 175, 96] { shake_at(tab, tempo) }
  expect tab.texts(css(".summary dd"))[1] == "5 of 5"
  expect tab.texts(css(".summary p")) == [verdict]
  tab.click("Stay here")
  expect caption(tab) == "This tree is done. There are more in the orchard."
}

test "Next tree goes from the last tree's round to a new one at the first" {
  set_time_limit(300s)
  tab = open_round(address: "/?tree=15")
  for tempo in [76, 180, 147] { shake_at(tab, tempo) }
  expect round_summary(tab)[2] == ["9 of 9", "9 of 9"] and not has_no_rhythms(tab)
  tab.click("Next tree")
  expect tab.is_visible("Round Pippin · tree 1 of 15") and counts(tab) == [41, 0, 0, 41]
  expect has_no_rhythms(tab) and slip(tab) == ["Order 1 of 3 Blue 0 of 4 no strays"]
}

test "after Escape closes a round's summary, picking the tree bare brings the harvest's" {
  set_time_limit(300s)
  tab = open_round()
  for tempo in [93, 74, 143] { shake_at(tab, tempo) }
  expect dialog_titles(tab) == ["The round is over"]
  tab.press("escape")
  expect dialog_titles(tab) == [] and counts(tab)[0] == 15
  expect slip(tab) == ["The round is over 9 of 9 stars"]
  for tempo in [117, 175, 96] { shake_at(tab, tempo) }
  expect counts(tab) == [0, 0, 41, 41] and dialog_titles(tab) == ["The harvest is in"]
}

test "after Stay here the rest is picked freely, and ends in the harvest's own summary" {
  set_time_limit(300s)
  tab = open_round()
  for tempo in [74, 143, 93] { shake_at(tab, tempo) }
  before = round_summary(tab)
  tab.click("Stay here")
  expect tab.is_visible("Shake for me") and counts(tab)[0] > 0

  // Blue goes last, since its last five hold until the whole tree has been thinned.
  for tempo in [117, 175, 96] { shake_at(tab, tempo) }
  expect dialog_titles(tab) == ["The harvest is in"]
  expect before[2] == ["2 of 9", "2 of 9"] and slip(tab) == ["The round is over 2 of 9 stars"]
  tab.click("Try again")
  expect slip(tab) == ["Order 1 of 3 Blue 0 of 4 no strays"]
}

test "a round that leaves the tree bare has only its own summary" {
  set_time_limit(300s)
  tab = open_round()
  for tempo in [74, 143, 117, 175, 96] { shake_at(tab, tempo) }
  expect counts(tab)[0] == 0
  wait(each(0s, 5s))
  expect round_summary(tab)[2] == ["2 of 9", "2 of 9"]
  tab.click("Stay here")
  wait(5s)
  expect counts(tab) == [0, 0, 41, 41] and tab.count(css("dialog")) == 0
}

test "regrowing just after the last order closes calls off the summary" {
  set_time_limit(300s)
  tab = open_round()
  end_round(tab, [74, 143, 93], 2)
  tab.click("Regrow")
  wait(3s)
  expect tab.count(css("dialog")) == 0 and stars_in_orchard(tab)[0] == "2 of 135 stars"
}
