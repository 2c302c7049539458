import test_tabs { css, open_tab, wait }
import ./helpers {
  ledger_rows, listed, open_counter, press_for, readout, roll_right, strike_as, tallied,
}

with test_tabs

test "a coin that's left alone is entered once, and is still there after a reload" {
  set_time_limit(120s)
  tab = open_counter()
  press_for(tab, -125, 55, 0ms)
  wait(7s)
  tally = if listed(tab)[3].contains("heads") { "1 heads, 0 tails" } else { "0 heads, 1 tails" }
  tab.reload()
  expect tab.texts(css(".tally")) == [tally]
  expect tab.texts(css(".book tr")) == [
    "Coin Wood Glass Stone",
    "Minnow – – –",
    "Tide – – –",
    "Compass – – –",
    "Tower – – –",
    "Sol – – –",
    "Moon 5.2 s – –",
  ]
}

test "the money changer's own coins, and those that are cleared away, aren't entered" {
  tab = open_tab("/")
  tab.set_frame_rate(5)
  for key in ["x", "s", "c"] { tab.press(key) }
  wait(1s)
  expect tab.texts(css(".tally")) == ["0 heads, 0 tails"]
}

test "two tabs that play at once add to one ledger" {
  set_time_limit(120s)
  tabs = [open_counter(), open_counter()]
  for key in ["c", "s", "s", "x"] {
    for tab in tabs { tab.press(key) }
  }

  wait(1s)
  heads = tabs.sum(tab => listed(tab).count(coin => coin.contains("heads")))
  for tab in tabs {
    expect tab.texts(css(".tally")) == ["{heads} heads, {4 - heads} tails"]
  }
}

test "each saved record is shown under its own slab" {
  tab = open_counter()
  tab.store(
    :local,
    "ledger",
    `{"heads": 7, "tails": 2, "records": [`
      + `{"kind": "tide", "surface": "stone", "milliseconds": 3000},`
      + `{"kind": "tide", "surface": "glass", "milliseconds": 12500}]}`,
  )
  expect tab.texts(css(".book tr"))[2] == "Tide – 12.5 s 3.0 s"
  expect tab.texts(css(".tally")) == ["7 heads, 2 tails"]
}

test "a coin of one's own has its record where a hit sends it, and a shorter run leaves that" {
  set_time_limit(240s)
  tab = open_counter()
  tab.click("Clear")
  strike_as(tab, "Twin")
  press_for(tab, 20, 0, 0ms)
  wait(1s)
  tab.click("Minnow")
  roll_right(tab, -13, 100)
  wait(400ms)
  tab.press("shift+x")
  wait(7s)
  expect listed(tab)[0].ends_with(" on stone") and ledger_rows(tab)[6] == "Twin – – 7.7 s"
  for step in ["Clear", "Twin", "Stone", "Drop"] { tab.click(step) }
  wait(8s)
  expect readout(tab).time == "7.1 s"
  for _ in 0..2 {
    rows = ledger_rows(tab)
    expect [rows[0], rows[5], rows[6]] == ["Minnow – – –", "Moon – – –", "Twin – – 7.7 s"]
    expect tallied(tab) == 3
    tab.reload()
  }
}
