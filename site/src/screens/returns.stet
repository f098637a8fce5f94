// The list of finished returns.
import fields
import locale
import time { Date }
import extra/data_table
import ../layout { Layout }
import ../rules/ledger { Request }
import ../rules/packing
import ../rules/portions { total_credit }
import ../state
import ../words

pub data Row {
  number: Int,
  label: Text,
  date: Date,
  signed_by: Text,
  boxes: Int,
  packs: Int,
  credit: Int,
}

pub Row is fields.Fields

view Returns() at "/returns" in Layout {
  live rows = state.ledger.requests.map(row_for)
  live columns = [
    data_table.column("label", "Return"),
    data_table.column("date", "Finished"),
    data_table.column("signed_by", "Signed by"),
    data_table.column("boxes", "Boxes"),
    data_table.column("packs", "Packs"),
    data_table.column("credit", "Credit", cell_class: "card-top"),
  ]
  live table = data_table.table(@rows, row => row.label, @columns, default_sort: "-label")

  <title>"Returns"</title>
  <header>
    <hgroup>
      <h1>"Returns"</h1>
      <p>"Each of these counts against its deliveries. Open one for its labels and its credit."</p>
    </hgroup>
  </header>
  <data_table.Table table={@table} label="Returns">
    view cell(row, field) {
      match field {
        "label" => <a class="row-link" href="/returns/{row.number}">{row.label}</a>
        "date" => "{locale.date(row.date)}"
        "credit" => <b>{words.money(row.credit)}</b>
        else => "{@table.cell_text(row, field)}"
      }
    }
  </data_table.Table>
  if @table.page_count > 1 { <data_table.Footer table={@table}/> }
}

fn row_for(request: Request) -> Row {
  cartons = packing.pack(request.portions)
  Row {
    number: request.number,
    label: request.label(),
    date: request.date,
    signed_by: request.signed_by,
    boxes: cartons.size,
    packs: cartons.sum(carton => carton.packs),
    credit: total_credit(request.portions),
  }
}
