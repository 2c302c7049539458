// How the page puts the counter into words.
import ./rules/coin { Coin }

// Such as "spinning on glass" or "tails on wood".
pub fn describe(coin: Coin) -> Text {
  doing = coin.showing()?.name else coin.state().name
  "{doing} on {coin.surface().name}"
}

pub fn describe_all(coins: [Coin]) -> Text {
  if coins.is_empty() { return "The counter is empty." }
  coins.map(coin => "{coin.kind.label}, {describe(coin)}.").join(" ")
}

pub fn seconds(milliseconds: Int) -> Text { "{milliseconds / 1000}.{milliseconds % 1000 / 100} s" }

expect [0, 999, 12_345].map(seconds) == ["0.0 s", "0.9 s", "12.3 s"]
