import test_tabs { css, open_tab, wait }
import ./helpers { ledger_rows, open_counter, readout, tallied }

with test_tabs

// This is the example in README.md.
test "on a first visit, C and then S spin a Moon for 22.9 s, which is charted and entered" {
  set_time_limit(120s)
  tab = open_tab("/")
  tab.set_frame_rate(5)
  for key in ["c", "s"] { tab.press(key) }
  expect tab.texts(css(".loupe h2")) == ["Moon, spinning on glass"]
  wait(24s)
  expect tab.texts(css(".loupe h2")) is ["Moon, heads on glass" | "Moon, tails on glass"]
  expect readout(tab).time == "22.9 s" and tab.texts(css(".span")) == ["25 s"]
  expect ledger_rows(tab)[5] == "Moon – 22.9 s –" and tallied(tab) == 1
}

test "the page says that sound waits for a touch, until there's been one" {
  tab = open_counter()
  expect tab.is_visible("Sound starts at your first touch.")
  tab.click("Spin")
  wait(400ms)
  expect not tab.is_visible("Sound starts at your first touch.") and tab.is_checked("Sound")
}

test "clicking and typing at random breaks nothing" {
  set_time_limit(240s)
  open_counter().run_random_steps(25)
}
