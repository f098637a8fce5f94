// The list of finished returns.
import fields
import locale
import time { Date }
import extra/data_table
import ../calendar
import ../layout { Layout }
import ../parts/status_badge { StatusBadge }
import ../rules/requests { Request }
import ../rules/settlement { Status }
import ../state
import ../words

pub data Row {
  number: Int,
  label: Text,
  date: Date,
  signed_by: Text,
  boxes: Int,
  packs: Int,
  expected: Int,
  credited: Int,
  awaited: Int,
  short: Int,
  status: Status,
}

pub Row is fields.Fields

view Returns() at "/returns" in Layout {
  live rows = state.ledger.requests.map(row_for)
  live columns = [
    data_table.column("label", "Return"),
    data_table.column("date", "Finished"),
    data_table.column("signed_by", "Signed by"),
    data_table.column("boxes", "Boxes"),
    data_table.column("packs", "Packs"),
    data_table.column("expected", "Expected"),
    data_table.column("credited", "Credited"),
    data_table.column("status", "Status", cell_class: "card-top"),
  ]
  live table = data_table.table(@rows, row => row.label, @columns, default_sort: "-label")

  <title>"Returns"</title>
  <header>
    <hgroup>
      <h1>"Returns"</h1>
      <p>"Open one for its labels and its credit, or to record a credit note."</p>
    </hgroup>
  </header>
  <dl class="stats">
    <div><dt>"Awaited in all"</dt><dd>{words.money(@rows.sum(row => row.awaited))}</dd></div>
    <div><dt>"Short in all"</dt><dd>{words.money(@rows.sum(row => row.short))}</dd></div>
  </dl>
  <data_table.Table table={@table} label="Returns">
    view cell(row, field) {
      match field {
        "label" => <a class="row-link" href="/returns/{row.number}">{row.label}</a>
        "date" => "{locale.date(row.date)}"
        "expected" => <b>{words.money(row.expected)}</b>
        "credited" => "{words.money(row.credited)}"
        "status" => <StatusBadge status={row.status}/>
        else => "{@table.cell_text(row, field)}"
      }
    }
  </data_table.Table>
  if @table.page_count > 1 { <data_table.Footer table={@table}/> }
}

fn row_for(request: Request) -> Row {
  cartons = request.cartons()
  tally = settlement.of(request)
  Row {
    number: request.number,
    label: request.label(),
    date: request.date,
    signed_by: request.signed_by,
    boxes: cartons.size,
    packs: cartons.sum(carton => carton.packs),
    expected: tally.expected,
    credited: tally.credited,
    awaited: tally.awaited,
    short: tally.short,
    status: settlement.status(request, calendar.today),
  }
}
