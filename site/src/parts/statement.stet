// The credit explained: a row for each portion, and the totals.
import fields
import extra/data_table
import ./bins { BinTag }
import ./every_row { EveryRow }
import ../explain
import ../rules/breakdown
import ../rules/matching { Books }
import ../rules/portions { Bin, Portion, total_credit }
import ../words

pub data Row {
  position: Int,
  product: Text,
  batch: Text,
  bin: Bin,
  packs: Int,
  reason: Text,
  working: Text,
  credit: Int,
}

pub Row is fields.Fields

pub view Statement(portions: [Portion], books: Books) {
  live rows =
    List.filled_by(portions.size, position => row_for(position, portions[position], books))
  live columns = [
    data_table.column("product", "Product", width: 180),
    data_table.column("bin", "Goes to", width: 160),
    data_table.column("packs", "Packs", width: 100),
    data_table.column("reason", "Why", sortable: false, cell_class: "wrap"),
    data_table.column("credit", "Credit", width: 110),
  ]

  // All the rows are on one page, so that the total can be checked against them.
  live table =
    data_table.table(@rows, row => "{row.position}", @columns, default_sort: "bin", is_paged: false)

  <data_table.Table table={@table} label="Credit, line by line" class="statement">
    view body() {
      <EveryRow table={@table}>
        view cell(row, field) {
          match field {
            "product" => <div class="two-lines">
              {row.product}<small class="batch">{row.batch}</small>
            </div>
            "bin" => <BinTag bin={row.bin}/>
            "reason" => <div class="two-lines">
              {row.reason}<small class="working">{row.working}</small>
            </div>
            "credit" => <b class="credit" class.muted={row.credit == 0}>
              {words.money(row.credit)}
            </b>
            else => <span class="packs">"{row.packs}"</span>
          }
        }
      </EveryRow>
    }
  </data_table.Table>
}

pub view Totals(portions: [Portion]) {
  sums = breakdown.of(portions)

  <dl class="totals">
    <div><dt>"You paid for the matched packs"</dt><dd>{words.money(sums.paid)}</dd></div>
    <Deduction label="Restocking fees" cents={sums.restocking_fees}/>
    <Deduction label="Not credited on expired packs" cents={sums.expired}/>
    <Deduction label="Unsealed or badly stored" cents={sums.unfit}/>
    <div class="due"><dt>"Expected credit"</dt><dd>{words.money(total_credit(portions))}</dd></div>
  </dl>
}

view Deduction(label: Str, cents: Int) {
  if cents > 0 {
    <div><dt>{label}</dt><dd>"−{words.money(cents)}"</dd></div>
  }
}

fn row_for(position: Int, portion: Portion, books: Books) -> Row {
  batch = portion.line.goods.batch
  Row {
    position,
    product: batch.product.title,
    batch: batch.label(),
    bin: portion.bin(),
    packs: portion.packs,
    reason: explain.reason(portion, books),
    working: explain.working(portion, books.today) else "",
    credit: portion.credit(),
  }
}
