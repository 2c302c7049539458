// The money changer's book of how the visitor's coins have ended.
import json { Json }
import ./counter { Event }
import ./currency { Face, Stock }
import ./record { new_record }
import ./surface { Surface }

pub data Record { stock: Stock, surface: Surface, milliseconds: Int }
pub Record is Json { stock as "kind" }

pub data Ledger { heads: u32 = 0, tails: u32 = 0, records: List<Record> = [] }
pub Ledger is Json

// The longest that one of the first six coins has run before it came to rest on this slab.
pub fn Ledger.longest(self, stock: Stock, surface: Surface) -> Int? {
  claim match result {
    some(milliseconds) => @records.has(Record { stock, surface, milliseconds })
    none => every record in @records { record.stock != stock or record.surface != surface }
  }

  @records.first_where(record => record.stock == stock and record.surface == surface)?.milliseconds
}

spec fn tally(event: Event, face: Face) -> Int {
  if event.cause is :came_to_rest | :slapped and event.coin.top == face { 1 } else { 0 }
}

pub fn Ledger.enter(edit self, event: Event) {
  claim if event.cause != :came_to_rest { @records == old @records }

  // No record is ever lost or shortened.
  claim every i, was in old @records {
    @records.get(i) is some(now)
      and now.stock == was.stock
      and now.surface == was.surface
      and now.milliseconds >= was.milliseconds
  }

  // An ending adds exactly one to the tally of its face, and nothing else adds to either.
  claim @heads == min(old @heads + tally(event, :heads), u32.max_value())
  claim @tails == min(old @tails + tally(event, :tails), u32.max_value())

  // A coin that comes to rest sets the record for itself and its slab, unless that was longer.
  claim every stock: Stock, surface: Surface {
    was = old @longest(stock, surface)
    if event.cause == :came_to_rest
        and event.coin.kind.origin == :stock(stock)
        and event.coin.surface() == surface {
      @longest(stock, surface) == max(was else event.coin.age, event.coin.age)
    } else {
      @longest(stock, surface) == was
    }
  }

  if not event.is_ending() { return }
  coin = event.coin
  match coin.top {
    :heads => @heads = @heads.saturating_add(1)
    :tails => @tails = @tails.saturating_add(1)
  }

  :stock(stock) = coin.kind.origin else return
  surface = coin.surface()
  milliseconds = new_record(event, @longest(stock, surface)) else return
  match @records.find_where(record => record.stock == stock and record.surface == surface) {
    some(i) => @records[i].milliseconds = milliseconds
    none => @records.push(Record { stock, surface, milliseconds })
  }
}
