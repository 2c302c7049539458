// What's kept in the browser, and shared by its tabs.
import storage
import ./rules/counter { Event }
import ./rules/currency { Origin }
import ./rules/ledger { Ledger }
import ./rules/purse { Purse, read_purse }
import ./rules/surface { Surface }

// These are saved apart, so that neither can spoil the other.
pub live ledger = storage.slot("ledger", Ledger {})
pub live purse = storage.slot("coins", Purse(), from_text: read_purse)

// The ledger tallies every coin, but a visitor's own coin has its records in the purse.
pub fn enter(event: Event) {
  @ledger.change(it => it.enter(event))
  if event.coin.kind.origin is :own(_) { @purse.change(it => it.enter(event)) }
}

// A coin's record on a slab, in milliseconds.
pub fn longest(origin: Origin, surface: Surface) -> Int? {
  match origin {
    :stock(stock) => @ledger.value.longest(stock, surface)
    :own(serial) => @purse.value.longest(serial, surface)
    :trial => none
  }
}
