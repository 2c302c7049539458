// The money changer's book of how the visitor's coins have ended.
import json { Json }
import ./counter { Event }
import ./currency { Kind }
import ./surface { Surface }

pub data Record { kind: Kind, surface: Surface, milliseconds: Int }
pub Record is Json

pub data Ledger { heads: u32 = 0, tails: u32 = 0, records: List<Record> = [] }
pub Ledger is Json

// The longest that a coin of this kind has run before it came to rest on this slab.
pub fn Ledger.longest(self, kind: Kind, surface: Surface) -> Int? {
  @records.first_where(record => record.kind == kind and record.surface == surface)?.milliseconds
}

// A coin that's slapped shows a face, but only one that's left alone can set a record.
pub fn Ledger.enter(edit self, event: Event) {
  claim if event.cause != :came_to_rest { @records == old @records }

  // No record is ever lost or shortened.
  claim every i, was in old @records {
    @records.get(i) is some(now)
      and now.kind == was.kind
      and now.surface == was.surface
      and now.milliseconds >= was.milliseconds
  }

  if not event.is_ending() { return }
  coin = event.coin
  match coin.top {
    :heads => @heads = @heads.saturating_add(1)
    :tails => @tails = @tails.saturating_add(1)
  }

  if event.cause == :slapped { return }
  (kind, surface) = (coin.kind, coin.surface())
  match @records.find_where(record => record.kind == kind and record.surface == surface) {
    some(i) => @records[i].milliseconds = max(@records[i].milliseconds, coin.age)
    none => @records.push(Record { kind, surface, milliseconds: coin.age })
  }
}
