// What the keys do, and when they must do nothing.
import test_tabs { BrowserTab, becomes_true, css, wait }
import ./grow
import ./harvest_steps { trunk }
import ./page_steps {
  bough_grips, counts, dialog_titles, end_round, hold_key, open_page, open_round, open_small,
  rings_at, set_tempo, shake_at, start_shaking, tempo_shown,
}
import ./play { Summary }

with test_tabs

test "the keys in the help do what it says" {
  set_time_limit(120s)
  tab = open_page()
  tab.press("s")
  expect tab.is_visible("Stop shaking")
  for key in ["right", "right", "left"] { tab.press(key) }
  expect tab.value("Tempo") == "31"
  tab.press_in("Tempo", "right")
  expect tab.value("Tempo") == "32"
  tab.type("Tempo", "0")
  tab.press("left")
  expect tab.value("Tempo") == "0"
  tab.press("m")
  expect tab.attribute("Sound", "aria-pressed") == "false"
  tab.press("?")
  expect dialog_titles(tab) == ["How to shake a tree"]
  expect tab.texts(css("dialog strong"))[3..] == ["Take orders.", "Earn stars."]
  tab.press("escape")
  expect tab.is_visible("Shake for me")
  tab.press("o")
  expect dialog_titles(tab) == ["The orchard"]
}

test "B moves the ring round the three boughs, then to the trunk, and back to the first bough" {
  set_time_limit(120s)
  tab = open_page()
  grips = bough_grips() + [grow.from_seed(1).point(trunk)]
  expect rings_at(tab, grips) == [true, false, false, false]
  for ringed in [1, 2, 3, 0] {
    tab.press("b")
    wait(200ms)
    expect rings_at(tab, grips) == List.filled_by(4, i => i == ringed)
  }
}

test "S and M act just once when they're held down" {
  set_time_limit(120s)
  tab = open_small()
  hold_key(tab, "s", 1)
  wait(1s)
  expect tab.is_visible("Stop shaking")
  hold_key(tab, "m", 1)
  expect tab.attribute("Sound", "aria-pressed") == "false"
}

test "an arrow that's held down goes on moving the slider, as far as its end" {
  set_time_limit(120s)
  tab = open_small()
  focus = each("Tempo", "Next bough")
  for (start, end) in [(90, 98), (350, 360)] {
    set_tempo(tab, start)
    expect tempo_shown(tab) == start
    tab.focus(focus)
    hold_key(tab, "right", 2)
    expect tempo_shown(tab) == end
  }
}

test "Space and Enter, meant for Stop shaking, leave the round's summary open" {
  set_time_limit(300s)
  tab = open_round()
  for tempo in [93, 74, 143] { shake_at(tab, tempo) }
  for key in ["space", "enter"] { tab.press(key) }
  expect tab.address() == "/" and dialog_titles(tab) == ["The round is over"]
  for key in ["tab", "tab"] { tab.press(key) }
  expect tab.is_focused("Try again")
  tab.press("enter")
  expect tab.address() == "/" and counts(tab) == [41, 0, 0, 41]
  expect tab.texts(css(".found")) == ["93", "143", "74"]
}

// Plays until a summary is about to open, with the focus on Stop shaking.
fn open_at_the_end(summary: Summary) -> BrowserTab {
  tab = open_page()
  tab.resize(320, 256)
  if summary == :of_round {
    tab.click("Take orders")
    end_round(tab, [93, 74, 143], 9)
  } else {
    for tempo in [74, 143, 117, 175] { shake_at(tab, tempo) }
    start_shaking(tab, 96)
    expect becomes_true(15s, () => counts(tab)[2] == 41)
  }

  expect tab.is_focused("Stop shaking") and tab.count(css("dialog")) == 0
  tab
}

type Arrival = by_itself | with_space_held | from_behind_help

test "however either summary opens, Space and Enter do nothing until Tab has reached a button" {
  set_time_limit(300s)
  tab = open_at_the_end(each(Summary.all))
  match each(Arrival.all) {
    :by_itself => wait(2s)
    :with_space_held => {
      tab.key_down("space")
      wait(2s)
      tab.key_repeat("space")
      tab.key_up("space")
    }
    :from_behind_help => {
      tab.press("?")
      wait(2s)
      tab.press_in("Close", "enter")
    }
  }

  // In this window a summary has to be scrolled, and a key mustn't do that either.
  (screen, heading) = (tab.screen(), tab.bounding_box(css(".summary h2")))
  for key in ["space", "enter", "shift+space", "enter"] { tab.press(key) }
  expect tab.screen() == screen and tab.bounding_box(css(".summary h2")) == heading
  expect heading.y > 0.0
  for label in ["Stay here", "Try again", "Next tree"] {
    tab.press("tab")
    expect tab.is_focused(label)
  }

  tab.press("escape")
  expect tab.count(css("dialog")) == 0 and tab.address() == "/"
}
