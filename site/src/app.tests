import test_tabs
import ./page_steps { open_page }

with test_tabs

test "sound that's turned off stays off after a reload" {
  set_time_limit(120s)
  tab = open_page()
  expect tab.attribute("Sound", "aria-pressed") == "true"
  tab.click("Sound")
  tab.reload()
  expect tab.attribute("Sound", "aria-pressed") == "false"
}

test "nothing that a person does at random breaks the page" {
  set_time_limit(300s)
  open_page().run_random_steps(25)
}
