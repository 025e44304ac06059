// What a screen reader calls the page's buttons.
import test_tabs { BrowserTab, css }
import ./orchard { Best, name_of }
import ./page_steps { open_round, shake_at, store_records }

with test_tabs

fn spoken_name(tab: BrowserTab, tree: Int) -> Text {
  tab.name_of(css(".trees button:nth-child({tree})"))
}

test "a screen reader hears each tree's name, and then its record" {
  set_time_limit(300s)
  tab = open_round()
  for tempo in [93, 74, 143] { shake_at(tab, tempo) }
  for label in ["Try again", "Orchard"] { tab.click(label) }
  expect spoken_name(tab, 1) == "Round Pippin 20 caught · 3 rhythms 9 of 9 stars"
  expect spoken_name(tab, 2) == "Spreading Pippin No record yet"
}

fn expect_all_spoken(tab: BrowserTab, buttons: Str) {
  for text in tab.texts(css(buttons)) {
    if not text.is_blank() { expect tab.name_of(css(buttons, text: text)).contains(text) }
  }
}

test "every button's spoken name has all that it shows, whatever the records are" {
  set_time_limit(300s)
  tab = open_round()
  bests = List.filled_by(12, i => Best {
    tree: i + 2,
    caught: [0, 17][i % 2],
    rhythms: [0, 1][i / 2 % 2],
    stars: [none, some(0), some(7)][i / 4],
  })

  store_records(tab, bests)
  for tempo in [93, 74, 143] { shake_at(tab, tempo) }
  expect_all_spoken(tab, "dialog button")
  tab.click("Stay here")
  expect_all_spoken(tab, "button")
  for label in ["Help", "Orchard"] {
    tab.press("escape")
    tab.click(label)
    expect_all_spoken(tab, "dialog button")
  }

  for tree in 1..=15 { expect spoken_name(tab, tree).starts_with(name_of(tree)) }
}
