// What's kept in the browser, as it's found after a reload and by another tab.
import json
import test_tabs { css, wait }
import ./helpers {
  chosen_name, complaint, ledger_rows, melt_chosen, open_counter, saved_names, strike_as, tallied,
  tray_names,
}
import ./rules/purse { OwnCoin, Saved }
import ./rules/samples { moon }
import ./rules/surface { Surface }

with test_tabs

test "coins that were saved with look-alike names keep them, and their records" {
  set_time_limit(240s)
  names: List<Text> = ["A B", "A  B", "Moon\u{200b}"]
  records = Map.of([Surface.glass], slab => (slab, 12_500))
  own = names.map(name => OwnCoin { serial: name, name, design: moon.design, records })
  tab = open_counter()
  tab.store(:local, "coins", json.encode(Saved { coins: own }))
  for count in [3, 4] {
    tab.reload()
    expect tray_names(tab).size == 6 + count and saved_names(tab)[..3] == names
    expect ledger_rows(tab)[6..9].all(row => row.ends_with(" – 12.5 s –"))
    if count == 3 { strike_as(tab, "Ducat") }
  }
}

test "a saved coin that breaks a limit is left out, and the others and the ledger still load" {
  tab = open_counter()
  for name in ["Ducat", "Groat"] { strike_as(tab, name) }
  for key in ["s", "x"] { tab.press(key) }
  wait(400ms)
  text = tab.stored(:local, "coins") else panic("the coins are saved")
  tab.store(:local, "coins", text.replace("Ducat", "Much too long"))
  tab.reload()
  expect tray_names(tab)[6..] == ["Groat"] and tallied(tab) == 1
  strike_as(tab, "Ducat")
  expect tray_names(tab)[6..] == ["Groat", "Ducat"]
}

test "of two tabs that have designed coins of one name, only the first strikes it" {
  set_time_limit(120s)
  tabs = [open_counter(), open_counter()]
  for tab in tabs {
    tab.click("Mint")
    tab.type("Name", "Ducat")
  }

  for tab in tabs { tab.click("Strike") }
  expect tabs.map(tab => tray_names(tab)[6..].join(", ")) == ["Ducat", "Ducat"]
  expect tabs.map(tab => chosen_name(tab)) == ["Ducat", "Moon"]
  expect complaint(tabs[1]) == "A coin in the tray already has that name."
}

test "two tabs share their coins, and striking and melting leave the saved ledger whole" {
  set_time_limit(240s)
  tabs = [open_counter(), open_counter()]
  tabs[0].store(
    :local,
    "ledger",
    `{"heads":7,"tails":2,"records":[{"kind":"tide","surface":"glass","milliseconds":12500}]}`,
  )
  tabs[1].reload()
  strike_as(tabs[0], "Ducat")
  wait(1s)
  strike_as(tabs[1], "Groat")
  for tab in tabs { expect tray_names(tab)[6..] == ["Ducat", "Groat"] }
  expect tabs.map(tab => chosen_name(tab)) == ["Ducat", "Groat"]
  tabs[1].click("Ducat")
  melt_chosen(tabs[1])
  for tab in tabs {
    expect tray_names(tab)[6..] == ["Groat"] and tab.is_checked("Moon")
    expect tab.texts(css(".tally")) == ["7 heads, 2 tails"]
    expect ledger_rows(tab)[1] == "Tide – 12.5 s –"
  }
}
