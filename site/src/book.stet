// The ledger, as it's kept in the browser and shown in the page.
import fields
import storage
import extra/data_table
import ./rules/counter { Event }
import ./rules/currency { Stock }
import ./rules/ledger { Ledger }
import ./rules/surface { Surface }
import ./tray
import ./words

live saved = storage.slot("ledger", Ledger {})

pub fn enter(event: Event) {
  @saved.change(it => it.enter(event))
  if event.coin.kind.origin is :own(_) { tray.enter(event) }
}

pub data Row { coin: Text, wood: Text, glass: Text, stone: Text }
pub Row is fields.Fields

fn row_of(coin: Str, longest: fn(Surface) -> Int?) -> Row {
  Row {
    coin,
    wood: time_of(longest(:wood)),
    glass: time_of(longest(:glass)),
    stone: time_of(longest(:stone)),
  }
}

fn time_of(record: Int?) -> Text { record.map(words.seconds) else "–" }

pub view Book() {
  live columns = [data_table.column("coin", "Coin", sortable: false)] + Surface.all.map(surface => {
    data_table.column(surface.name, surface.label, sortable: false, numeric: true)
  })

  live rows = Stock.all.map(stock => row_of(stock.label, slab => @saved.value.longest(stock, slab)))
    + tray.purse.coins.map(coin => row_of(coin.name, slab => coin.records.get(slab)))
  live table = data_table.table(@rows, row => row.coin, @columns)

  <section class="book">
    <h2>"Your ledger"</h2>
    <p class="muted">
      "The longest that each coin has run without a slap, by the slab where it stopped. So far: "
      <b class="tally">"{@saved.value.heads} heads, {@saved.value.tails} tails"</b>"."
    </p>
    <data_table.Table table={@table} label="Longest runs" cards={false}/>
  </section>
}
