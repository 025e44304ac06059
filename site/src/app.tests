import test_tabs { becomes_true, css, wait }
import ./orchard { Best }
import ./page_steps {
  counts, dialog_titles, full_crop, in_basket, open_page, records_in_orchard, start_shaking,
  store_records, tree_named, walk_to,
}

with test_tabs

test "a tree that's chosen in the orchard has its own address, and Back returns" {
  set_time_limit(120s)
  tab = open_page("/?tree=pear")
  tab.click("Shake for me")
  tab.click("Orchard")
  expect tab.count(css(".trees button")) == 15
  tab.click(tree_named("Weeping Pippin"))
  expect tab.address() == "/?tree=5" and tab.is_visible("Weeping Pippin · tree 5 of 15")
  expect counts(tab) == full_crop(5) and full_crop(5) != full_crop(1)
  expect tab.is_visible("Shake for me") and tab.count(css("dialog")) == 0
  tab.reload()
  expect counts(tab) == full_crop(5)
  tab.back()
  expect tab.is_visible("Round Pippin · tree 1 of 15") and counts(tab) == full_crop(1)
}

test "choosing the same tree keeps its harvest, and regrowing in mid-fall starts afresh" {
  set_time_limit(120s)
  tab = open_page()
  start_shaking(tab, 74)
  expect becomes_true(8s, () => counts(tab)[1] > 1)
  walk_to(tab, "Round Pippin")
  expect counts(tab)[1] > 0
  tab.click("Regrow")
  wait(1s)
  expect counts(tab) == full_crop(1) and tab.is_visible("Shake for me")
}

test "a whole harvest ends in a summary, and its record outlasts a reload" {
  set_time_limit(300s)
  tab = open_page("/?tree=7")
  tab.resize(440, 400)
  tab.click("Shake for me")
  for step in 0..120 {
    if counts(tab)[0] == 0 { break }
    tab.type("Tempo", "{38 + step % 40}")
    wait(1.5s)
  }

  expect becomes_true(6s, () => tab.is_visible("Next tree"))
  caught = in_basket(tab)
  expect tab.texts(css(".summary dd")) == ["{caught} of {full_crop(7)[0]}", "5 of 5"]
  tab.click("Next tree")
  expect tab.address() == "/?tree=8" and counts(tab) == full_crop(8)
  tab.reload()
  expect records_in_orchard(tab)[5..8]
    == ["No record yet", "{caught} caught · 5 rhythms", "No record yet"]
}

test "sound that's turned off stays off after a reload" {
  set_time_limit(120s)
  tab = open_page()
  expect tab.attribute("Sound", "aria-pressed") == "true"
  tab.click("Sound")
  tab.reload()
  expect tab.attribute("Sound", "aria-pressed") == "false"
}

test "the keys in the help do what it says" {
  set_time_limit(120s)
  tab = open_page()
  tab.press("s")
  expect tab.is_visible("Stop shaking")
  for key in ["right", "right", "left"] { tab.press(key) }
  expect tab.value("Tempo") == "31"
  tab.press_in("Tempo", "right")
  expect tab.value("Tempo") == "32"
  tab.type("Tempo", "0")
  tab.press("left")
  expect tab.value("Tempo") == "0"
  tab.press("m")
  expect tab.attribute("Sound", "aria-pressed") == "false"
  tab.press("?")
  expect dialog_titles(tab) == ["How to shake a tree"]
  expect tab.texts(css("dialog strong"))[3..] == ["Take orders.", "Earn stars."]
  tab.press("escape")
  expect tab.is_visible("Shake for me")
  tab.press("o")
  expect dialog_titles(tab) == ["The orchard"]
}

test "nothing that a person does at random breaks the page" {
  set_time_limit(300s)
  open_page().run_random_steps(25)
}

test "a huge record that was saved by hand doesn't break the orchard" {
  set_time_limit(120s)
  tab = open_page()
  tab.store(:local, "orchard", `{"bests":[{"tree":1,"caught":9223372036854775807,"rhythms":5}]}`)
  expect records_in_orchard(tab)[0] == "9223372036854775807 caught · 5 rhythms"
}

test "the orchard lists whatever figures were saved, and says so just when there are none" {
  set_time_limit(120s)
  figures = [Int.min_value(), -1, 0, 1, Int.max_value()]
  rhythms = figures[each(0..5)]
  bests = List.filled_by(5, i => Best { tree: i + 1, caught: figures[i], rhythms })
  tab = open_page()
  store_records(tab, bests)
  for i, text in records_in_orchard(tab)[..5] {
    expect if figures[i] == 0 and rhythms == 0 {
      text == "No record yet"
    } else {
      text.starts_with("{figures[i]} caught · ")
    }
  }
}
