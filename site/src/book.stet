// The ledger, as it's shown in the page.
import fields
import extra/data_table
import ./rules/currency { Kind }
import ./rules/surface { Surface }
import ./saving
import ./tray
import ./words

pub data Row { coin: Text, wood: Text, glass: Text, stone: Text }
pub Row is fields.Fields

fn row_of(kind: Kind) -> Row {
  Row {
    coin: kind.label,
    wood: time_of(kind, :wood),
    glass: time_of(kind, :glass),
    stone: time_of(kind, :stone),
  }
}

fn time_of(kind: Kind, surface: Surface) -> Text {
  saving.longest(kind.origin, surface).map(words.seconds) else "–"
}

pub view Book() {
  live columns = [data_table.column("coin", "Coin", sortable: false)] + Surface.all.map(surface => {
    data_table.column(surface.name, surface.label, sortable: false, numeric: true)
  })

  live rows = tray.kinds.map(kind => row_of(kind))
  live ledger = saving.ledger.value
  live table = data_table.table(@rows, row => row.coin, @columns)

  <section class="book">
    <h2>"Your ledger"</h2>
    <p class="muted">
      "The longest that each coin has run without a slap, by the slab where it stopped. So far: "
      <b class="tally">"{@ledger.heads} heads, {@ledger.tails} tails"</b>"."
    </p>
    <data_table.Table table={@table} label="Longest runs" cards={false}/>
  </section>
}
