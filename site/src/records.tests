// The orchard's records: what goes into them, when they're saved, and how they're listed.
import test_tabs { becomes_true, css, wait }
import ./orchard { Best, Records, all_stars }
import ./page_steps {
  counts, end_round, full_crop, grip_branch, in_basket, open_page, open_round, records_in_orchard,
  round_summary, shake_at, slip, stars_in_orchard, start_shaking, store_records,
}

test "a record only ever improves, and belongs to one tree" {
  var records = Records {}
  records.note(Best { tree: 2, caught: 30, rhythms: 3 })
  records.note(Best { tree: 5, caught: 1, rhythms: 1 })
  records.note(Best { tree: 2, caught: 12, rhythms: 5 })
  expect records.best_at(2) == Best { tree: 2, caught: 30, rhythms: 5 }
  expect records.best_at(5) == Best { tree: 5, caught: 1, rhythms: 1 }
  expect records.best_at(1) == Best { tree: 1 }
}

test "the best finished round is kept at each tree, whatever is noted later, and they're summed" {
  var records = Records {}
  records.note(Best { tree: 1, caught: 20, stars: 9 })
  records.note(Best { tree: 1, caught: 9, stars: 5 })
  records.note(Best { tree: 1, caught: 30 })
  records.note(Best { tree: 7, stars: 0 })
  records.note(Best { tree: 15, stars: 2 })
  records.note(Best { tree: 15, stars: 4 })
  expect records.best_at(1) == Best { tree: 1, caught: 30, stars: 9 }
  expect records.best_at(7).stars == 0 and records.best_at(8).stars is none
  expect records.total_stars() == 13 and all_stars == 135
}

test "a whole harvest ends in a summary, and its record outlasts a reload" with test_tabs {
  set_time_limit(300s)
  tab = open_page("/?tree=7")
  tab.resize(440, 400)
  tab.click("Shake for me")
  for step in 0..120 {
    if counts(tab)[0] == 0 { break }
    tab.type("Tempo", "{38 + step % 40}")
    wait(1.5s)
  }

  expect becomes_true(6s, () => tab.is_visible("Next tree"))
  caught = in_basket(tab)
  expect tab.texts(css(".summary dd")) == ["{caught} of {full_crop(7)[0]}", "5 of 5"]
  tab.click("Next tree")
  expect tab.address() == "/?tree=8" and counts(tab) == full_crop(8)
  tab.reload()
  expect records_in_orchard(tab)[5..8]
    == ["No record yet", "{caught} caught · 5 rhythms", "No record yet"]
}

test "a round is recorded the moment that it's over, even if the page is reloaded then"
    with test_tabs {
  set_time_limit(180s)
  tab = open_round()
  tab.store(:local, "orchard", `{"bests":[{"tree":2,"stars":0},{"tree":15,"stars":7}]}`)
  end_round(tab, [74, 143, 93], 2)
  tab.reload()
  expect stars_in_orchard(tab) == ["9 of 135 stars", "2 of 9 stars", "0 of 9 stars", "7 of 9 stars"]
}

test "nine stars stay the best after a round of five, and outlast a reload" with test_tabs {
  set_time_limit(300s)
  tab = open_round()
  for tempo in [93, 74, 143] { shake_at(tab, tempo) }
  expect round_summary(tab) == [
    ["Blue filled, 4 of 4", "White filled, 5 of 5", "Gold filled, 6 of 6"],
    ["3: 3 stars", "3: 3 stars", "3: 3 stars"],
    ["9 of 9", "9 of 9"],
  ]

  tab.click("Try again")
  expect slip(tab) == ["Order 1 of 3 Blue 0 of 4 no strays"]
  for tempo in [74, 93, 143] { shake_at(tab, tempo) }
  expect round_summary(tab) == [
    [
      "Blue filled, 4 of 4",
      "9 strays cost a star.",
      "White missed, 0 of 5",
      "Too few of White's apples were left to fill it.",
      "Gold filled, 6 of 6",
    ],
    ["2: 2 stars", "0: 0 stars", "3: 3 stars"],
    ["5 of 9", "9 of 9"],
  ]

  tab.click("Next tree")
  expect tab.address() == "/?tree=2" and slip(tab) == ["Order 1 of 3 Pink 0 of 4 no strays"]
  tab.reload()
  expect slip(tab) == [] and stars_in_orchard(tab) == ["9 of 135 stars", "9 of 9 stars"]
}

test "an abandoned round records its apples, and not the two stars that it had earned"
    with test_tabs {
  set_time_limit(180s)
  tab = open_page()
  tab.click("Take orders")
  grip_branch(tab, :blue)
  start_shaking(tab, 93)
  expect becomes_true(10s, () => tab.is_visible("Order 1, Blue, is filled: 2 stars."))
  expect becomes_true(5s, () => counts(tab) == [32, 0, 9, 41])
  caught = in_basket(tab)
  tab.click("Regrow")
  expect slip(tab) == ["Order 1 of 3 Blue 0 of 4 no strays"] and counts(tab) == [41, 0, 0, 41]
  expect stars_in_orchard(tab) == ["0 of 135 stars"]
  expect records_in_orchard(tab)[0] == "{caught} caught · 0 rhythms"
}

test "a record from before there were orders is kept, and has no stars" with test_tabs {
  set_time_limit(180s)
  tab = open_round()
  tab.store(:local, "orchard", `{"bests":[{"tree":13,"caught":38,"rhythms":4}]}`)
  expect stars_in_orchard(tab) == ["0 of 135 stars"]
  shake_at(tab, 93)
  tab.reload()
  records = records_in_orchard(tab)
  expect records[0] == "4 caught · 1 rhythm" and records[12] == "38 caught · 4 rhythms"
}

test "a huge record that was saved by hand doesn't break the orchard" with test_tabs {
  set_time_limit(120s)
  tab = open_page()
  tab.store(:local, "orchard", `{"bests":[{"tree":1,"caught":9223372036854775807,"rhythms":5}]}`)
  expect records_in_orchard(tab)[0] == "9223372036854775807 caught · 5 rhythms"
}

test "the orchard lists whatever figures were saved, and says so just when there are none"
    with test_tabs {
  set_time_limit(120s)
  figures = [Int.min_value(), -1, 0, 1, Int.max_value()]
  rhythms = figures[each(0..5)]
  bests = List.filled_by(5, i => Best { tree: i + 1, caught: figures[i], rhythms })
  tab = open_page()
  store_records(tab, bests)
  for i, text in records_in_orchard(tab)[..5] {
    expect if figures[i] == 0 and rhythms == 0 {
      text == "No record yet"
    } else {
      text.starts_with("{figures[i]} caught · ")
    }
  }
}
