// The purse as it's saved, and how it's read back from text that anyone may have written.
part of purse

pub data Saved { coins: List<OwnCoin> }
pub Saved is Json

pub Purse is StandIn {
  fn stand_in(self) -> Saved { Saved { coins: @coins } }
  fn from_stand_in(take saved: Saved) -> Purse? { purse_with(saved.coins) }
}

// Leaves out any coin that breaks a limit.
fn purse_with(coins: [OwnCoin]) -> Purse {
  var purse = Purse()
  for coin in coins {
    if purse.has(coin.serial) { continue }
    name = purse.saved_name(coin) catch _ { continue }
    purse.coins.push(OwnCoin { ..coin, name })
  }

  purse
}

// The name that this would come back under.
fn Purse.saved_name(self, coin: OwnCoin) -> Text fails Refusal {
  @check_can_hold(coin.design)
  names.from_saved(coin.name, @names())
}

data Unread { coins: List<json.RawJson> }
Unread is Json

// Reads the coins one at a time, so that one which can't be read doesn't spoil the others.
pub fn read_purse(text: Str) -> Purse? {
  unread = try json.try_decode<Unread>(text)
  purse_with(unread.coins.filter_map(coin => json.try_decode<OwnCoin>(coin.text())))
}
