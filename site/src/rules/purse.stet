// The coins that the visitor has struck. Each holds its own records, so they go when it does.
import json { Json }
import unicode
import ./counter { Event }
import ./currency { Design, Kind, Serial, Stock }
import ./draft { Draft, longest_name, motto_of, tidied, trial_label }
import ./record { new_record }
import ./surface { Surface }

pub const capacity = 6

// `records` has its longest run on each slab, in milliseconds.
pub data OwnCoin { serial: Serial, name: Text, design: Design, records: Map<Surface, Int> = Map() }
pub OwnCoin is Json

pub type Refusal = too_shrill | tray_full | no_name | long_name | trial_name | taken_name

pub type Purse { pub readonly coins: List<OwnCoin> = [] }
  claim @coins.size <= 6
  claim every coin in @coins { coin.design.is_playable() and is_good_name(coin.name) }
  claim every later, coin in @coins {
    every earlier in 0..later {
      @coins[earlier].serial != coin.serial and not is_same_name(@coins[earlier].name, coin.name)
    }
  }

fn is_same_name(one: Str, other: Str) -> Bool { unicode.name_key(one) == unicode.name_key(other) }

spec fn is_good_name(name: Str) -> Bool {
  1 <= unicode.grapheme_count(name) <= 12
    and not is_same_name(name, "Trial")
    and every stock in Stock.all { not is_same_name(name, stock.label) }
}

pub fn Purse.new() -> Purse { Purse {} }

pub fn Purse.has(self, serial: Str) -> Bool {
  claim result == any coin in @coins { coin.serial == serial }

  @coins.any(coin => coin.serial == serial)
}

pub fn Purse.kinds(self) -> List<Kind> {
  claim result.size == @coins.size
  claim every i, coin in @coins {
    kind = result[i]
    kind.origin == :own(coin.serial) and kind.label == coin.name and kind.design == coin.design
  }

  @coins.map(coin => {
    motto = motto_of(coin.name)
    Kind { origin: :own(coin.serial), label: coin.name, motto, design: coin.design }
  })
}

pub fn Purse.strike(edit self, serial: Serial, drafted: Draft) fails Refusal {
  require not @has(serial)

  spec name = tidied(drafted.name)
  claim succeeds
    == (drafted.design.is_playable()
      and old @coins.size < 6
      and is_good_name(name)
      and every coin in old @coins {
        not is_same_name(coin.name, name) and not is_same_name(tidied(coin.name), name)
      })

  claim if fails { identical(self, old self) }

  // It goes at the end, as it was designed and with no records, and the others stay as they are.
  claim if succeeds {
    @coins.size == old @coins.size + 1
      and identical(@coins[..@coins.size - 1], old @coins)
      and @coins.last() is some(coin)
      and coin.serial == serial
      and coin.name == name
      and coin.design == drafted.design
      and coin.records.is_empty()
  }

  if @refusal_of(drafted) is some(why) { fail why }
  @coins.push(OwnCoin { serial, name: tidied(drafted.name), design: drafted.design })
}

// Why this couldn't be struck, if it couldn't. A saved name may be untidy, and is taken as it
// looks.
pub fn Purse.refusal_of(self, drafted: Draft) -> Refusal? {
  name = tidied(drafted.name)
  if @refusal(name, drafted.design) is some(why) { return why }
  if @coins.any(coin => is_same_name(tidied(coin.name), name)) { :taken_name } else { none }
}

fn Purse.refusal(self, name: Str, design: Design) -> Refusal? {
  length = unicode.grapheme_count(name)
  if not design.is_playable() { return :too_shrill }
  if @coins.size == capacity { return :tray_full }
  if length < 1 { return :no_name }
  if length > longest_name { return :long_name }
  if is_same_name(name, trial_label) { return :trial_name }
  if Stock.all.any(stock => is_same_name(name, stock.label)) { return :taken_name }
  if @coins.any(coin => is_same_name(coin.name, name)) { :taken_name } else { none }
}

pub fn Purse.melt(edit self, serial: Str) {
  claim identical(@coins, old @coins.filter(coin => coin.serial != serial))
  claim not @has(serial)

  @coins.retain(coin => coin.serial != serial)
}

pub fn Purse.longest(self, serial: Str, surface: Surface) -> Int? {
  coin = try @coins.first_where(each_coin => each_coin.serial == serial)
  coin.records.get(surface)
}

// Only a piece of that very coin sets its record, so one of a melted coin sets none.
pub fn Purse.enter(edit self, event: Event) {
  claim @coins.size == old @coins.size
  claim every i, was in old @coins {
    now = @coins[i]
    (now.serial, now.name, now.design) == (was.serial, was.name, was.design)
      and every surface: Surface {
        record = was.records.get(surface)
        if event.cause == :came_to_rest
            and event.coin.kind.origin == :own(was.serial)
            and event.coin.surface() == surface {
          now.records.get(surface) == max(record else event.coin.age, event.coin.age)
        } else {
          now.records.get(surface) == record
        }
      }
  }

  i = @coins.find_where(coin => event.coin.kind.origin == :own(coin.serial)) else return
  surface = event.coin.surface()
  milliseconds = new_record(event, @coins[i].records.get(surface)) else return
  @coins[i].records[surface] = milliseconds
}

pub data Saved { coins: List<OwnCoin> }
pub Saved is Json

pub Purse is StandIn {
  fn stand_in(self) -> Saved { Saved { coins: @coins } }
  fn from_stand_in(take saved: Saved) -> Purse? { purse_with(saved.coins) }
}

// Leaves out any coin that breaks a limit. Names aren't tidied, or two saved ones could become one.
fn purse_with(coins: [OwnCoin]) -> Purse {
  var purse = Purse()
  for coin in coins {
    name = unicode.trim(coin.name)
    if purse.has(coin.serial) or purse.refusal(name, coin.design) is not none { continue }
    purse.coins.push(OwnCoin { ..coin, name })
  }

  purse
}

data Unread { coins: List<json.RawJson> }
Unread is Json

// Reads the coins one at a time, so that one which can't be read doesn't spoil the others.
pub fn read_purse(text: Str) -> Purse? {
  unread = try json.try_decode<Unread>(text)
  purse_with(unread.coins.filter_map(coin => json.try_decode<OwnCoin>(coin.text())))
}
