// What's kept in the browser, as it's found after a reload and by another tab.
import json
import test_tabs { BrowserTab, css, wait }
import ./helpers {
  chosen_name, complaint, ledger_rows, melt_chosen, open_counter, saved_names, strike_as, tallied,
  tray_names,
}
import ./rules/purse { OwnCoin, Saved }
import ./rules/samples { moon }
import ./rules/surface { Surface }

with test_tabs

test "coins that were saved with look-alike names keep them, and their records" {
  set_time_limit(240s)
  names: List<Text> = ["A B", "A  B", "Moon\u{200b}"]
  records = Map.of([Surface.glass], slab => (slab, 12_500))
  own = names.map(name => OwnCoin { serial: name, name, design: moon.design, records })
  tab = open_counter()
  tab.store(:local, "coins", json.encode(Saved { coins: own }))
  for count in [3, 4] {
    tab.reload()
    expect tray_names(tab).size == 6 + count and saved_names(tab)[..3] == names
    expect ledger_rows(tab)[6..9].all(row => row.ends_with(" – 12.5 s –"))
    if count == 3 { strike_as(tab, "Ducat") }
  }
}

test "a saved coin that breaks a limit is left out, and the others and the ledger still load" {
  tab = open_counter()
  for name in ["Ducat", "Groat"] { strike_as(tab, name) }
  for key in ["s", "x"] { tab.press(key) }
  wait(400ms)
  text = tab.stored(:local, "coins") else panic("the coins are saved")
  tab.store(:local, "coins", text.replace("Ducat", "Much too long"))
  tab.reload()
  expect tray_names(tab)[6..] == ["Groat"] and tallied(tab) == 1
  strike_as(tab, "Ducat")
  expect tray_names(tab)[6..] == ["Groat", "Ducat"]
}

test "a saved name loses the spaces at its ends, and of two with one name the earlier stays" {
  own = [(" Ducat ", 1000), ("DUCAT", 2000), ("Groat", 3000)].map(((name, time)) => {
    records = Map.of([Surface.glass], slab => (slab, time))
    OwnCoin { serial: name, name, design: moon.design, records }
  })

  tab = open_counter()
  tab.store(:local, "coins", json.encode(Saved { coins: own }))
  tab.reload()
  expect ledger_rows(tab)[6..] == ["Ducat – 1.0 s –", "Groat – 3.0 s –"]
  strike_as(tab, "ß".repeat(12))
  expect saved_names(tab) == ["Ducat", "Groat", "ß".repeat(12)]
  expect tray_names(tab)[6..] == saved_names(tab)
}

fn drop_to_rest(tab: BrowserTab) {
  for step in ["Clear", "Drop"] { tab.click(step) }
  wait(10s)
}

test "a ledger that can't be read spoils neither one's own coins nor their records" {
  set_time_limit(120s)
  tab = open_counter()
  strike_as(tab, "Twin")
  drop_to_rest(tab)
  tab.store(:local, "ledger", "nonsense")
  tab.reload()
  expect tallied(tab) == 0 and tray_names(tab)[6..] == ["Twin"]
  expect ledger_rows(tab)[6..] == ["Twin – 9.2 s –"]
}

test "saved coins that can't be read spoil neither the tally nor the first six coins' records" {
  set_time_limit(120s)
  tab = open_counter()
  drop_to_rest(tab)
  strike_as(tab, "Twin")
  tab.store(:local, "coins", "nonsense")
  tab.reload()
  expect tray_names(tab).size == 6 and ledger_rows(tab)[5..] == ["Moon – 9.2 s –"]
  expect tallied(tab) == 1
}

test "the ledger and the coins are saved in the form that visitors' browsers already hold" {
  set_time_limit(120s)
  tab = open_counter()
  drop_to_rest(tab)
  strike_as(tab, "Twin")
  drop_to_rest(tab)
  book = tab.stored(:local, "ledger") else panic("the ledger is saved")
  expect book.ends_with(`,"records":[{"kind":"moon","surface":"glass","milliseconds":9240}]}`)
  own = tab.stored(:local, "coins") else panic("the coins are saved")
  expect own.starts_with(`{"coins":[{"serial":"`)
  expect own.ends_with(
    `","name":"Twin","design":{"diameter":44,"gauge":32,"metal":"silver","edge":"milled",`
      + `"emblem":"moon","has_hole":false,"value":50},"records":[["glass",9240]]}]}`
  )
}

test "of two tabs that have designed coins of one name, only the first strikes it" {
  set_time_limit(120s)
  tabs = [open_counter(), open_counter()]
  for tab in tabs {
    tab.click("Mint")
    tab.type("Name", "Ducat")
  }

  for tab in tabs { tab.click("Strike") }
  expect tabs.map(tab => tray_names(tab)[6..].join(", ")) == ["Ducat", "Ducat"]
  expect tabs.map(tab => chosen_name(tab)) == ["Ducat", "Moon"]
  expect complaint(tabs[1]) == "A coin in the tray already has that name."
}

test "two tabs share their coins, and striking and melting leave the saved ledger whole" {
  set_time_limit(240s)
  tabs = [open_counter(), open_counter()]
  tabs[0].store(
    :local,
    "ledger",
    `{"heads":7,"tails":2,"records":[{"kind":"tide","surface":"glass","milliseconds":12500}]}`,
  )
  tabs[1].reload()
  strike_as(tabs[0], "Ducat")
  wait(1s)
  strike_as(tabs[1], "Groat")
  for tab in tabs { expect tray_names(tab)[6..] == ["Ducat", "Groat"] }
  expect tabs.map(tab => chosen_name(tab)) == ["Ducat", "Groat"]
  tabs[1].click("Ducat")
  melt_chosen(tabs[1])
  for tab in tabs {
    expect tray_names(tab)[6..] == ["Groat"] and tab.is_checked("Moon")
    expect tab.texts(css(".tally")) == ["7 heads, 2 tails"]
    expect ledger_rows(tab)[1] == "Tide – 12.5 s –"
  }
}
