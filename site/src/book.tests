import test_tabs { css, open_tab, wait }
import ./helpers { listed, open_counter, press_for }

with test_tabs

test "a coin that's left alone is entered once, and is still there after a reload" {
  set_time_limit(120s)
  tab = open_counter()
  press_for(tab, -125, 55, 0ms)
  wait(7s)
  tally = if listed(tab)[3].contains("heads") { "1 heads, 0 tails" } else { "0 heads, 1 tails" }
  tab.reload()
  expect tab.texts(css(".tally")) == [tally]
  expect tab.texts(css(".book tr")) == [
    "Coin Wood Glass Stone",
    "Minnow – – –",
    "Tide – – –",
    "Compass – – –",
    "Tower – – –",
    "Sol – – –",
    "Moon 5.2 s – –",
  ]
}

test "the money changer's own coins, and those that are cleared away, aren't entered" {
  tab = open_tab("/")
  tab.set_frame_rate(5)
  for key in ["x", "s", "c"] { tab.press(key) }
  wait(1s)
  expect tab.texts(css(".tally")) == ["0 heads, 0 tails"]
}

test "two tabs that play at once add to one ledger" {
  set_time_limit(120s)
  tabs = [open_counter(), open_counter()]
  for key in ["c", "s", "s", "x"] {
    for tab in tabs { tab.press(key) }
  }

  wait(1s)
  heads = tabs.sum(tab => listed(tab).count(coin => coin.contains("heads")))
  for tab in tabs {
    expect tab.texts(css(".tally")) == ["{heads} heads, {4 - heads} tails"]
  }
}

test "each saved record is shown under its own slab" {
  tab = open_counter()
  tab.store(
    :local,
    "ledger",
    `{"heads": 7, "tails": 2, "records": [`
      + `{"kind": "tide", "surface": "stone", "milliseconds": 3000},`
      + `{"kind": "tide", "surface": "glass", "milliseconds": 12500}]}`,
  )
  expect tab.texts(css(".book tr"))[2] == "Tide – 12.5 s 3.0 s"
  expect tab.texts(css(".tally")) == ["7 heads, 2 tails"]
}
