import test_tabs { becomes_true, css, wait }
import ./page_steps { open_page, tempo_shown }

with test_tabs

test "the example in README.md brings down White's apples, and finds its rhythm" {
  set_time_limit(120s)
  tab = open_page()
  expect tempo_shown(tab) == 54
  for _ in 0..11 { tab.press("right") }
  expect tempo_shown(tab) == 74
  tab.click("Shake for me")
  expect becomes_true(5s, () => tab.is_visible("You found White's rhythm: 74 a minute."))
  wait(4s)
  hanging = tab.texts(css(".branches small")).map(figures => "{figures.cut(' ').0}")
  expect hanging == ["9", "8", "7", "0", "5"]
}

test "sound that's turned off stays off after a reload" {
  set_time_limit(120s)
  tab = open_page()
  expect tab.attribute("Sound", "aria-pressed") == "true"
  tab.click("Sound")
  tab.reload()
  expect tab.attribute("Sound", "aria-pressed") == "false"
}

test "nothing that a person does at random breaks the page" {
  set_time_limit(300s)
  open_page().run_random_steps(25)
}
