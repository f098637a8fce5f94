// A return's credit notes compared with what was expected, in total and by row.
import fields
import extra/data_table
import ./every_row { EveryRow }
import ../rules/requests { Request }
import ../rules/settlement
import ../words

pub view ComparedTotals(request: Request) {
  sums = settlement.of(request)

  <dl class="stats compared">
    <Sum label="Expected" cents={sums.expected}/>
    <Sum label="Credited" cents={sums.credited}/>
    <Sum label="Awaited" cents={sums.awaited}/>
    <Sum label="Refused" cents={sums.refused}/>
    <Sum label="Back with you" cents={sums.back}/>
    <Sum label="Short" cents={sums.short}/>
    <Sum label="Over" cents={sums.over}/>
  </dl>
}

view Sum(label: Str, cents: Int) {
  <div><dt>{label}</dt><dd class.nil={cents == 0}>{words.money(cents)}</dd></div>
}

// What the table shows for one row.
pub data Cells {
  row: Size,
  product: Text,
  expected: Int,
  credited: Int,
  awaited: Int,
  refused: Int,
  back: Int,
  short: Int,
  over: Int,
}

pub Cells is fields.Fields

pub view ComparedRows(request: Request) {
  live rows = request.sent_rows().map(row => cells_for(request, row))
  live columns = [
    data_table.column("product", "Product", sortable: false, cell_class: "wrap"),
    data_table.column("expected", "Expected", sortable: false),
    data_table.column("credited", "Credited", sortable: false),
    data_table.column("awaited", "Awaited", sortable: false),
    data_table.column("refused", "Refused", sortable: false),
    data_table.column("back", "Back with you", sortable: false),
    data_table.column("short", "Short", sortable: false),
    data_table.column("over", "Over", sortable: false),
  ]
  live table = data_table.table(@rows, it => "{it.row}", @columns, is_paged: false)

  <data_table.Table table={@table} label="Notes against the expected credit" class="comparison">
    view body() {
      <EveryRow table={@table}>
        view cell(cells, field) {
          portion = request.portions.get(cells.row) else return
          packs = settlement.packs_of(request, cells.row)
          match field {
            "product" => <div class="two-lines">
              <span>
                {cells.product} " "
                <span class="batch muted">{portion.line.goods.batch.label()}</span>
              </span>
              <small>{words.origin(portion)}</small>
            </div>
            "expected" => <Figure cents={cells.expected} is_always_shown={true}/>
            "credited" => <Figure cents={cells.credited} packs={packs.credited}/>
            "awaited" => <Figure cents={cells.awaited} packs={packs.unanswered}/>
            "refused" => <Figure cents={cells.refused} packs={packs.refused}/>
            "back" => <Figure cents={cells.back} packs={packs.back}/>
            "short" => <Figure cents={cells.short} is_owed={true}/>
            else => <Figure cents={cells.over}/>
          }
        }
      </EveryRow>
    }
  </data_table.Table>
}

// On a phone, one that's nil is left out of its row's card.
view Figure(cents: Int, packs: Int = 0, is_always_shown: Bool = false, is_owed: Bool = false) {
  <div class="two-lines figure" class.nil={cents == 0 and packs == 0 and not is_always_shown}>
    <span class.danger={is_owed and cents > 0}>{words.money(cents)}</span>
    if packs > 0 { <small>{words.packs(packs)}</small> }
  </div>
}

fn cells_for(request: Request, row: Size) -> Cells {
  tally = settlement.of_row(request, row)
  Cells {
    row,
    product: request.portions[row].line.goods.batch.product.title,
    expected: tally.expected,
    credited: tally.credited,
    awaited: tally.awaited,
    refused: tally.refused,
    back: tally.back,
    short: tally.short,
    over: tally.over,
  }
}
