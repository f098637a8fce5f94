// The credit explained: a row for each portion, and the totals.
import fields
import extra/data_table
import ./every_row { EveryRow }
import ./kinds { KindTag }
import ../explain
import ../rules/breakdown
import ../rules/matching { Books }
import ../rules/portions { Kind, Portion, total_credit }
import ../words

// What the table shows for one row.
pub data Cells {
  row: Int,
  product: Text,
  batch: Text,
  kind: Kind,
  packs: Int,
  reason: Text,
  working: Text,
  credit: Int,
}

pub Cells is fields.Fields

pub view Statement(portions: [Portion], books: Books) {
  live rows = List.filled_by(portions.size, row => cells_for(row, portions[row], books))
  live columns = [
    data_table.column("product", "Product", width: 180),
    data_table.column("kind", "Goes to", width: 160),
    data_table.column("packs", "Packs", width: 100),
    data_table.column("reason", "Why", sortable: false, cell_class: "wrap"),
    data_table.column("credit", "Credit", width: 110),
  ]

  // All the rows are on one page, so that the total can be checked against them.
  live table =
    data_table.table(@rows, it => "{it.row}", @columns, default_sort: "kind", is_paged: false)

  <data_table.Table table={@table} label="Credit, line by line" class="statement">
    view body() {
      <EveryRow table={@table}>
        view cell(cells, field) {
          match field {
            "product" => <div class="two-lines">
              {cells.product}<small class="batch">{cells.batch}</small>
            </div>
            "kind" => <KindTag kind={cells.kind}/>
            "reason" => <div class="two-lines">
              {cells.reason}<small class="working">{cells.working}</small>
            </div>
            "credit" => <b class="credit" class.muted={cells.credit == 0}>
              {words.money(cells.credit)}
            </b>
            else => <span class="packs">"{cells.packs}"</span>
          }
        }
      </EveryRow>
    }
  </data_table.Table>
}

pub view Totals(portions: [Portion]) {
  sums = breakdown.of(portions)

  <dl class="totals">
    <div><dt>"You paid for the matched packs"</dt><dd>{words.money(sums.paid)}</dd></div>
    <Deduction label="Restocking fees" cents={sums.restocking_fees}/>
    <Deduction label="Not credited on expired packs" cents={sums.expired}/>
    <Deduction label="Unsealed or badly stored" cents={sums.unfit}/>
    <div class="due"><dt>"Expected credit"</dt><dd>{words.money(total_credit(portions))}</dd></div>
  </dl>
}

view Deduction(label: Str, cents: Int) {
  if cents > 0 {
    <div><dt>{label}</dt><dd>"−{words.money(cents)}"</dd></div>
  }
}

fn cells_for(row: Int, portion: Portion, books: Books) -> Cells {
  batch = portion.line.goods.batch
  Cells {
    row,
    product: batch.product.title,
    batch: batch.label(),
    kind: portion.kind(),
    packs: portion.packs,
    reason: explain.reason(portion, books),
    working: explain.working(portion, books.today) else "",
    credit: portion.credit(),
  }
}
