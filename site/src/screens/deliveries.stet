// Every delivery, with how much of it has come back.
import fields
import locale
import time { Date }
import extra/data_table { DataTable }
import ../layout { Layout }
import ../parts/balance { Balance, BalanceKey }
import ../rules/expiry
import ../rules/goods { Delivery }
import ../rules/portions { packs_from }
import ../state
import ../words

pub data Row {
  invoice: Text,
  date: Date,
  product: Text,
  batch: Text,
  is_recalled: Bool,
  expires: Date,
  list_price: Int,
  paid: Int,
  packs: Int,
  returned: Int,
  in_crate: Int,
  left: Int,
}

pub Row is fields.Fields

view Deliveries() at "/deliveries" in Layout {
  live rows = state.ledger.deliveries.map(delivery => row_for(delivery))
  live columns = [
    data_table.column("product", "Product", filter: true),
    data_table.column("batch", "Batch"),
    data_table.column("date", "Delivered", also_shows: ["invoice"]),
    data_table.column("paid", "Paid a pack"),
    data_table.column("packs", "Packs"),
    data_table.column("returned", "Returned"),
    data_table.column("in_crate", "In crate"),
    data_table.column("left", "Left"),
    data_table.column("balance", "Balance", cell_class: "wide-only", has_data: false),
  ]
  live table = data_table.table(@rows, row => row.invoice, @columns, default_sort: "-date")

  <title>"Deliveries"</title>
  <header>
    <hgroup>
      <h1>"Deliveries"</h1>
      <p>"What came, what you paid, and how many packs have gone back."</p>
    </hgroup>
    <BalanceKey/>
  </header>
  <DataTable table={@table} label="Deliveries">
    view cell(row, field) {
      match field {
        "batch" => <BatchCell row={row}/>
        "date" => <div class="two-lines">
          {locale.date(row.date)}<small>"{row.invoice} · {words.age(row.date, state.today)}"</small>
        </div>
        "paid" => <PriceCell row={row}/>
        "balance" => <Balance
          delivered={row.packs}
          returned={row.returned}
          in_crate={row.in_crate}
        />
        else => "{@table.cell_text(row, field)}"
      }
    }
  </DataTable>
}

view BatchCell(row: Row) {
  <div class="two-lines">
    <span>
      <span class="batch">{row.batch}</span>
      if row.is_recalled { " " <span class="badge danger">"Recalled"</span> }
      if row.expires < state.today { " " <span class="badge warning">"Expired"</span> }
    </span>
    <small>"Exp. {expiry.label(row.expires.year_month())}"</small>
  </div>
}

view PriceCell(row: Row) {
  <div class="two-lines">
    {words.money(row.paid)}
    if row.paid != row.list_price { <small>"list {words.money(row.list_price)}"</small> }
  </div>
}

fn row_for(delivery: Delivery) -> Row {
  Row {
    invoice: words.invoice(delivery),
    date: delivery.date,
    product: delivery.batch.product.title,
    batch: delivery.batch.label(),
    is_recalled: state.books.recalls.any(recall => recall.covers(delivery.batch)),
    expires: delivery.expiry.last_day(),
    list_price: delivery.list_price,
    paid: delivery.paid,
    packs: delivery.packs(),
    returned: packs_from(state.books.earlier, delivery),
    in_crate: packs_from(state.portions, delivery),
    left: state.books.packs_left(delivery, state.portions),
  }
}
