// The coins that the visitor has struck. Each holds its own records, so they go when it does.
import json { Json }
import ./counter { Event }
import ./currency { Design, Kind, Serial }
import ./draft { Draft }
import ./names { is_good_name, is_same_name, motto_of, tidied }
import ./record { new_record }
import ./refusal { Refusal }
import ./surface { Surface }

part saved_coins

pub const capacity = 6

// `records` has its longest run on each slab, in milliseconds.
pub data OwnCoin { serial: Serial, name: Text, design: Design, records: Map<Surface, Int> = Map() }
pub OwnCoin is Json

pub type Purse { pub readonly coins: List<OwnCoin> = [] }
  claim @coins.size <= 6
  claim every coin in @coins { coin.design.is_playable() and is_good_name(coin.name) }
  claim every later, coin in @coins {
    every earlier in 0..later {
      @coins[earlier].serial != coin.serial and not is_same_name(@coins[earlier].name, coin.name)
    }
  }

pub fn Purse.new() -> Purse { Purse {} }

pub fn Purse.has(self, serial: Str) -> Bool {
  claim result == any coin in @coins { coin.serial == serial }

  @coins.any(coin => coin.serial == serial)
}

pub fn Purse.kinds(self) -> List<Kind> {
  claim result.size == @coins.size
  claim every i, coin in @coins {
    kind = result[i]
    kind.origin == :own(coin.serial) and kind.label == coin.name and kind.design == coin.design
  }

  @coins.map(coin => {
    motto = motto_of(coin.name)
    Kind { origin: :own(coin.serial), label: coin.name, motto, design: coin.design }
  })
}

pub fn Purse.strike(edit self, serial: Serial, drafted: Draft) fails Refusal {
  require not @has(serial)

  spec name = tidied(drafted.name)
  claim succeeds
    == (drafted.design.is_playable()
      and old @coins.size < 6
      and is_good_name(name)
      and every coin in old @coins {
        not is_same_name(coin.name, name) and not is_same_name(tidied(coin.name), name)
      })

  claim if fails { identical(self, old self) }

  // It goes at the end, as it was designed and with no records, and the others stay as they are.
  claim if succeeds {
    @coins.size == old @coins.size + 1
      and identical(@coins[..@coins.size - 1], old @coins)
      and @coins.last() is some(coin)
      and coin.serial == serial
      and coin.name == name
      and coin.design == drafted.design
      and coin.records.is_empty()
  }

  @coins.push(OwnCoin { serial, name: @typed_name(drafted), design: drafted.design })
}

// Why this couldn't be struck, if it couldn't.
pub fn Purse.refusal_of(self, drafted: Draft) -> Refusal? {
  _ = @typed_name(drafted) catch why { return why }
  none
}

// The name that this would be struck under.
fn Purse.typed_name(self, drafted: Draft) -> Text fails Refusal {
  @check_can_hold(drafted.design)
  names.from_typed(drafted.name, @names())
}

fn Purse.check_can_hold(self, design: Design) fails Refusal {
  if not design.is_playable() { fail Refusal.too_shrill }
  if @coins.size == capacity { fail Refusal.tray_full }
}

fn Purse.names(self) -> List<Text> { @coins.map(coin => coin.name) }

pub fn Purse.melt(edit self, serial: Str) {
  claim identical(@coins, old @coins.filter(coin => coin.serial != serial))
  claim not @has(serial)

  @coins.retain(coin => coin.serial != serial)
}

pub fn Purse.longest(self, serial: Str, surface: Surface) -> Int? {
  coin = try @coins.first_where(each_coin => each_coin.serial == serial)
  coin.records.get(surface)
}

// Only a piece of that very coin sets its record, so one of a melted coin sets none.
pub fn Purse.enter(edit self, event: Event) {
  claim @coins.size == old @coins.size
  claim every i, was in old @coins {
    now = @coins[i]
    (now.serial, now.name, now.design) == (was.serial, was.name, was.design)
      and every surface: Surface {
        record = was.records.get(surface)
        if event.cause == :came_to_rest
            and event.coin.kind.origin == :own(was.serial)
            and event.coin.surface() == surface {
          now.records.get(surface) == max(record else event.coin.age, event.coin.age)
        } else {
          now.records.get(surface) == record
        }
      }
  }

  i = @coins.find_where(coin => event.coin.kind.origin == :own(coin.serial)) else return
  surface = event.coin.surface()
  milliseconds = new_record(event, @coins[i].records.get(surface)) else return
  @coins[i].records[surface] = milliseconds
}
