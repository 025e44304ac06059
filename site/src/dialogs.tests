import test_tabs { BrowserTab, becomes_true, css, wait }
import ./orchard { Best }
import ./page_steps {
  counts, dialog_titles, end_round, grip_branch, in_basket, open_page, open_round,
  records_in_orchard, shake_at, slip, stars_in_orchard, start_shaking, store_records,
}
import ./play { Summary }

with test_tabs

test "case 6: Blue shaken by Blue earns two stars, and an abandoned round records only apples" {
  set_time_limit(180s)
  tab = open_page()
  tab.click("Take orders")
  grip_branch(tab, :blue)
  start_shaking(tab, 93)
  expect becomes_true(10s, () => tab.is_visible("Order 1, Blue, is filled: 2 stars."))
  expect becomes_true(5s, () => counts(tab) == [32, 0, 9, 41])
  caught = in_basket(tab)
  tab.click("Regrow")
  expect slip(tab) == ["Order 1 of 3 Blue 0 of 4 no strays"] and counts(tab) == [41, 0, 0, 41]
  expect stars_in_orchard(tab) == ["0 of 135 stars"]
  expect records_in_orchard(tab)[0] == "{caught} caught · 0 rhythms"
}

test "case 7: a record from before there were orders is kept, and has no stars" {
  set_time_limit(180s)
  tab = open_round()
  tab.store(:local, "orchard", `{"bests":[{"tree":13,"caught":38,"rhythms":4}]}`)
  expect stars_in_orchard(tab) == ["0 of 135 stars"]
  shake_at(tab, 93)
  tab.reload()
  records = records_in_orchard(tab)
  expect records[0] == "4 caught · 1 rhythm" and records[12] == "38 caught · 4 rhythms"
}

test "a round is recorded the moment that it's over, even if the page is reloaded then" {
  set_time_limit(180s)
  tab = open_round()
  tab.store(:local, "orchard", `{"bests":[{"tree":2,"stars":0},{"tree":15,"stars":7}]}`)
  end_round(tab, [74, 143, 93], 2)
  tab.reload()
  expect stars_in_orchard(tab) == ["9 of 135 stars", "2 of 9 stars", "0 of 9 stars", "7 of 9 stars"]
}

// The summary's lines for the three orders, their stars, and then the total and the best.
fn summary(tab: BrowserTab) -> List<List<Text>> {
  expect dialog_titles(tab) == ["The round is over"]
  stars = List.filled_by(3, i => {
    marks = ".round li:nth-child({i + 1}) .stars"
    "{tab.count(css("{marks} .earned"))}: {tab.name_of(css(marks))}"
  })

  [tab.texts(css(".round li :is(p, small)")), stars, tab.texts(css(".round dd"))]
}

test "cases 3 and 5: nine stars, then five on trying again, and the best outlasts a reload" {
  set_time_limit(300s)
  tab = open_round()
  for tempo in [93, 74, 143] { shake_at(tab, tempo) }
  expect summary(tab) == [
    ["Blue filled, 4 of 4", "White filled, 5 of 5", "Gold filled, 6 of 6"],
    ["3: 3 stars", "3: 3 stars", "3: 3 stars"],
    ["9 of 9", "9 of 9"],
  ]

  tab.click("Try again")
  expect slip(tab) == ["Order 1 of 3 Blue 0 of 4 no strays"]
  for tempo in [74, 93, 143] { shake_at(tab, tempo) }
  expect summary(tab) == [
    [
      "Blue filled, 4 of 4",
      "9 strays cost a star.",
      "White missed, 0 of 5",
      "Too few of White's apples were left to fill it.",
      "Gold filled, 6 of 6",
    ],
    ["2: 2 stars", "0: 0 stars", "3: 3 stars"],
    ["5 of 9", "9 of 9"],
  ]

  tab.click("Next tree")
  expect tab.address() == "/?tree=2" and slip(tab) == ["Order 1 of 3 Pink 0 of 4 no strays"]
  tab.reload()
  expect slip(tab) == [] and stars_in_orchard(tab) == ["9 of 135 stars", "9 of 9 stars"]
}

test "after Stay here the rest is picked freely, and ends in the harvest's own summary" {
  set_time_limit(300s)
  tab = open_round()
  for tempo in [74, 143, 93] { shake_at(tab, tempo) }
  before = summary(tab)
  tab.click("Stay here")
  expect tab.is_visible("Shake for me") and counts(tab)[0] > 0

  // Blue goes last, since its last five hold until the whole tree has been thinned.
  for tempo in [117, 175, 96] { shake_at(tab, tempo) }
  expect dialog_titles(tab) == ["The harvest is in"]
  expect before[2] == ["2 of 9", "2 of 9"] and slip(tab) == ["The round is over 2 of 9 stars"]
  tab.click("Try again")
  expect slip(tab) == ["Order 1 of 3 Blue 0 of 4 no strays"]
}

test "a round that leaves the tree bare has only its own summary" {
  set_time_limit(300s)
  tab = open_round()
  for tempo in [74, 143, 117, 175, 96] { shake_at(tab, tempo) }
  expect counts(tab)[0] == 0
  wait(each(0s, 5s))
  expect summary(tab)[2] == ["2 of 9", "2 of 9"]
  tab.click("Stay here")
  wait(5s)
  expect counts(tab) == [0, 0, 41, 41] and tab.count(css("dialog")) == 0
}

test "regrowing just after the last order closes calls off the summary" {
  set_time_limit(300s)
  tab = open_round()
  end_round(tab, [74, 143, 93], 2)
  tab.click("Regrow")
  wait(3s)
  expect tab.count(css("dialog")) == 0 and stars_in_orchard(tab)[0] == "2 of 135 stars"
}

test "Space and Enter, meant for Stop shaking, leave the round's summary open" {
  set_time_limit(300s)
  tab = open_round()
  for tempo in [93, 74, 143] { shake_at(tab, tempo) }
  for key in ["space", "enter"] { tab.press(key) }
  expect tab.address() == "/" and dialog_titles(tab) == ["The round is over"]
  for key in ["tab", "tab"] { tab.press(key) }
  expect tab.is_focused("Try again")
  tab.press("enter")
  expect tab.address() == "/" and counts(tab) == [41, 0, 0, 41]
  expect tab.texts(css(".found")) == ["93", "143", "74"]
}

// Plays until a summary is about to open, with the focus on Stop shaking.
fn open_at_the_end(summary: Summary) -> BrowserTab {
  tab = open_page()
  tab.resize(320, 256)
  if summary == :of_round {
    tab.click("Take orders")
    end_round(tab, [93, 74, 143], 9)
  } else {
    for tempo in [74, 143, 117, 175] { shake_at(tab, tempo) }
    start_shaking(tab, 96)
    expect becomes_true(15s, () => counts(tab)[2] == 41)
  }

  expect tab.is_focused("Stop shaking") and tab.count(css("dialog")) == 0
  tab
}

type Arrival = by_itself | with_space_held | from_behind_help

test "however either summary opens, Space and Enter do nothing until Tab has reached a button" {
  set_time_limit(300s)
  tab = open_at_the_end(each(Summary.all))
  match each(Arrival.all) {
    :by_itself => wait(2s)
    :with_space_held => {
      tab.key_down("space")
      wait(2s)
      tab.key_repeat("space")
      tab.key_up("space")
    }
    :from_behind_help => {
      tab.press("?")
      wait(2s)
      tab.press_in("Close", "enter")
    }
  }

  // In this window a summary has to be scrolled, and a key mustn't do that either.
  (screen, heading) = (tab.screen(), tab.bounding_box(css(".summary h2")))
  for key in ["space", "enter", "shift+space", "enter"] { tab.press(key) }
  expect tab.screen() == screen and tab.bounding_box(css(".summary h2")) == heading
  expect heading.y > 0.0
  for label in ["Stay here", "Try again", "Next tree"] {
    tab.press("tab")
    expect tab.is_focused(label)
  }

  tab.press("escape")
  expect tab.count(css("dialog")) == 0 and tab.address() == "/"
}

fn spoken_name(tab: BrowserTab, tree: Int) -> Text {
  tab.name_of(css(".trees button:nth-child({tree})"))
}

test "a screen reader hears each tree's name, and then its record" {
  set_time_limit(300s)
  tab = open_round()
  for tempo in [93, 74, 143] { shake_at(tab, tempo) }
  for label in ["Try again", "Orchard"] { tab.click(label) }
  expect spoken_name(tab, 1) == "Round Pippin 20 caught · 3 rhythms 9 of 9 stars"
  expect spoken_name(tab, 2) == "Spreading Pippin No record yet"
}

fn expect_all_spoken(tab: BrowserTab, buttons: Str) {
  for text in tab.texts(css(buttons)) {
    if not text.is_blank() { expect tab.name_of(css(buttons, text: text)).contains(text) }
  }
}

test "every button's spoken name has all that it shows, whatever the records are" {
  set_time_limit(300s)
  tab = open_round()
  bests = List.filled_by(12, i => Best {
    tree: i + 2,
    caught: [0, 17][i % 2],
    rhythms: [0, 1][i / 2 % 2],
    stars: [none, some(0), some(7)][i / 4],
  })

  store_records(tab, bests)
  for tempo in [93, 74, 143] { shake_at(tab, tempo) }
  expect_all_spoken(tab, "dialog button")
  tab.click("Stay here")
  expect_all_spoken(tab, "button")
  for label in ["Help", "Orchard"] {
    tab.press("escape")
    tab.click(label)
    expect_all_spoken(tab, "dialog button")
  }

  for tree in 1..=15 { expect spoken_name(tab, tree).starts_with(name_of(tree)) }
}
