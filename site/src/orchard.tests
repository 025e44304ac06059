import test_tabs { becomes_true, css, wait }
import ./page_steps { counts, full_crop, open_page, start_shaking, tree_named, walk_to }

expect [name_of(1), name_of(7), name_of(15)]
  == ["Round Pippin", "Spreading Pearmain", "Weeping Reinette"]

expect after(1) == 2 and after(15) == 1
expect number_from("15") == 15
expect ["", "0", "16", "-3", "pear", "99999999999999999999"].all(text => number_from(text) == 1)

test "a tree that's chosen in the orchard has its own address, and Back returns" with test_tabs {
  set_time_limit(120s)
  tab = open_page("/?tree=pear")
  tab.click("Shake for me")
  tab.click("Orchard")
  expect tab.count(css(".trees button")) == 15
  tab.click(tree_named("Weeping Pippin"))
  expect tab.address() == "/?tree=5" and tab.is_visible("Weeping Pippin · tree 5 of 15")
  expect counts(tab) == full_crop(5) and full_crop(5) != full_crop(1)
  expect tab.is_visible("Shake for me") and tab.count(css("dialog")) == 0
  tab.reload()
  expect counts(tab) == full_crop(5)
  tab.back()
  expect tab.is_visible("Round Pippin · tree 1 of 15") and counts(tab) == full_crop(1)
}

test "choosing the same tree keeps its harvest, and regrowing in mid-fall starts afresh"
    with test_tabs {
  set_time_limit(120s)
  tab = open_page()
  start_shaking(tab, 74)
  expect becomes_true(8s, () => counts(tab)[1] > 1)
  walk_to(tab, "Round Pippin")
  expect counts(tab)[1] > 0
  tab.click("Regrow")
  wait(1s)
  expect counts(tab) == full_crop(1) and tab.is_visible("Shake for me")
}
