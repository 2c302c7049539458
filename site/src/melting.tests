// What melting a coin does to the tray, to the ledger and to its pieces that are out.
import test_tabs { wait }
import ./helpers {
  chosen_name, has_no_record, ledger_rows, listed, melt_chosen, open_counter, point_over, press_for,
  readout, strike_as, tallied, tray_names,
}

with test_tabs

test "only a coin of one's own can be melted, after one question, and just its records go" {
  set_time_limit(240s)
  tab = open_counter()
  expect not tab.is_visible("Melt")
  tab.click("Clear")
  for (name, x) in [("Ducat", -125.0), ("Groat", 125.0)] {
    strike_as(tab, name)
    press_for(tab, x, 55, 0ms)
  }

  wait(10s)
  rows = ledger_rows(tab)
  expect rows[6] == "Ducat 5.2 s – –"
    and rows[7].starts_with("Groat – – ")
    and rows[7].ends_with(" s")
  for step in ["Ducat", "Melt"] { tab.click(step) }
  expect tab.is_visible("Melt Ducat?")
  tab.click("Cancel")
  expect ledger_rows(tab) == rows and chosen_name(tab) == "Ducat"
  melt_chosen(tab)
  expect chosen_name(tab) == "Moon" and tab.is_checked("Moon") and tab.is_focused("Mint")
  expect not tab.is_visible("Melt")
  tab.reload()
  expect ledger_rows(tab) == rows[..6] + rows[7..] and tallied(tab) == 2
  expect tray_names(tab)[6..] == ["Groat"]
}

test "a melted coin's piece runs on and is tallied, but sets no record for its twin or the Moon" {
  set_time_limit(240s)
  tab = open_counter()
  tab.click("Clear")
  strike_as(tab, "Twin")
  tab.press("s")
  wait(24s)
  expect ledger_rows(tab)[5..] == ["Moon – – –", "Twin – 22.9 s –"]
  for key in ["c", "shift+s"] { tab.press(key) }
  melt_chosen(tab)
  strike_as(tab, "Twin")
  expect listed(tab) == ["Twin, spinning on glass"]
  wait(28s)
  expect readout(tab).time == "27.0 s" and tallied(tab) == 2
  expect ledger_rows(tab).size == 7 and has_no_record(tab)
}

test "a piece that's held as another tab melts its coin keeps its name, however often it's thrown" {
  set_time_limit(240s)
  (tab, other) = (open_counter(), open_counter())
  strike_as(tab, "Ducat")
  point_over(tab, -125, 55)
  tab.pointer_down()
  other.click("Ducat")
  melt_chosen(other)
  strike_as(other, "Ducat")
  tab.pointer_up()
  for _ in 0..2 {
    expect listed(tab)[3..] == ["Ducat, settling on wood"]
    wait(6s)
    press_for(tab, -125, 55, 0ms)
  }

  expect tallied(tab) == 2 and has_no_record(tab) and chosen_name(tab) == "Moon"
}

test "a question that's left open melts no later coin of the same name" {
  set_time_limit(240s)
  (tab, other) = (open_counter(), open_counter())
  strike_as(tab, "Ducat")
  tab.click("Melt")
  other.click("Ducat")
  melt_chosen(other)
  strike_as(other, "Ducat")
  tab.click("Melt it")
  expect tray_names(tab)[6..] == ["Ducat"] and chosen_name(other) == "Ducat"
}
