// Every delivery, with how much of it has come back.
import fields
import locale
import time { Date }
import extra/data_table { DataTable }
import ../calendar
import ../layout { Layout }
import ../parts/balance { Balance, BalanceKey }
import ../rules/expiry
import ../rules/goods { Delivery }
import ../rules/portions { packs_from }
import ../state
import ../words

// The search only sees a row's fields, so all of the text that a cell draws is here.
pub data Row {
  invoice: Text,
  date: Date,
  invoice_and_age: Text,
  product: Text,
  batch: Text,
  recalled: Text?,
  expired: Text?,
  expiry: Text,
  paid: Int,
  price: Text,
  list_price: Text?,
  packs: Int,
  returned: Int,
  in_crate: Int,
  left: Int,
}

pub Row is fields.Fields

view Deliveries() at "/deliveries" in Layout {
  live rows = state.ledger.deliveries.map(delivery => row_for(delivery))
  live columns = [
    data_table.column("product", "Product", filter: true),
    data_table.column("batch", "Batch", also_shows: ["recalled", "expired", "expiry"]),
    data_table.column("date", "Delivered", also_shows: ["invoice_and_age"]),
    data_table.column("paid", "Paid a pack", also_shows: ["price", "list_price"]),
    data_table.column("packs", "Packs"),
    data_table.column("returned", "Returned"),
    data_table.column("in_crate", "In crate"),
    data_table.column("left", "Left"),
    data_table.column("balance", "Balance", cell_class: "wide-only", has_data: false),
  ]
  live table = data_table.table(@rows, row => row.invoice, @columns, default_sort: "-date")

  <title>"Deliveries"</title>
  <header>
    <hgroup>
      <h1>"Deliveries"</h1>
      <p>"What came, what you paid, and how many packs have gone back."</p>
    </hgroup>
    <BalanceKey/>
  </header>
  <DataTable table={@table} label="Deliveries">
    view cell(row, field) {
      match field {
        "batch" => <BatchCell row={row}/>
        "date" => <div class="two-lines">
          {locale.date(row.date)}<small>{row.invoice_and_age}</small>
        </div>
        "paid" => <PriceCell row={row}/>
        "balance" => <Balance
          delivered={row.packs}
          returned={row.returned}
          in_crate={row.in_crate}
        />
        else => "{@table.cell_text(row, field)}"
      }
    }
  </DataTable>
}

view BatchCell(row: Row) {
  <div class="two-lines">
    <span>
      <span class="batch">{row.batch}</span>
      if row.recalled is some(mark) { " " <span class="badge danger">{mark}</span> }
      if row.expired is some(mark) { " " <span class="badge warning">{mark}</span> }
    </span>
    <small>{row.expiry}</small>
  </div>
}

view PriceCell(row: Row) {
  <div class="two-lines">
    {row.price}
    if row.list_price is some(list_price) { <small>{list_price}</small> }
  </div>
}

fn row_for(delivery: Delivery) -> Row {
  is_recalled = state.books.recalls.any(recall => recall.covers(delivery.batch))
  is_discounted = delivery.paid != delivery.list_price
  Row {
    invoice: words.invoice(delivery),
    date: delivery.date,
    invoice_and_age: "{words.invoice(delivery)} · {words.age(delivery.date, calendar.today)}",
    product: delivery.batch.product.title,
    batch: delivery.batch.label(),
    recalled: if is_recalled { "Recalled" } else { none },
    expired: if delivery.expiry.last_day() < calendar.today { "Expired" } else { none },
    expiry: "Exp. {expiry.label(delivery.expiry)}",
    paid: delivery.paid,
    price: words.money(delivery.paid),
    list_price: if is_discounted { "list {words.money(delivery.list_price)}" } else { none },
    packs: delivery.packs(),
    returned: packs_from(state.books.earlier, delivery),
    in_crate: packs_from(state.portions, delivery),
    left: state.books.packs_left(delivery, state.portions),
  }
}
