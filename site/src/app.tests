import test_tabs { wait }
import ./helpers { open_counter }

with test_tabs

test "the page says that sound waits for a touch, until there's been one" {
  tab = open_counter()
  expect tab.is_visible("Sound starts at your first touch.")
  tab.click("Spin")
  wait(400ms)
  expect not tab.is_visible("Sound starts at your first touch.") and tab.is_checked("Sound")
}

test "clicking and typing at random breaks nothing" {
  set_time_limit(240s)
  open_counter().run_random_steps(25)
}
