// A return's credit notes compared with what was expected, in total and by row.
import fields
import extra/data_table
import ./every_row { EveryRow }
import ../rules/requests { Request }
import ../rules/settlement
import ../words

pub view ComparedTotals(request: Request) {
  sums = settlement.of(request)

  <dl class="stats compared">
    <Sum label="Expected" cents={sums.expected}/>
    <Sum label="Credited" cents={sums.credited}/>
    <Sum label="Awaited" cents={sums.awaited}/>
    <Sum label="Refused" cents={sums.refused}/>
    <Sum label="Back with you" cents={sums.back}/>
    <Sum label="Short" cents={sums.short}/>
    <Sum label="Over" cents={sums.over}/>
  </dl>
}

view Sum(label: Str, cents: Int) {
  <div><dt>{label}</dt><dd class.nil={cents == 0}>{words.money(cents)}</dd></div>
}

pub data Row {
  position: Size,
  product: Text,
  expected: Int,
  credited: Int,
  awaited: Int,
  refused: Int,
  back: Int,
  short: Int,
  over: Int,
}

pub Row is fields.Fields

pub view ComparedRows(request: Request) {
  live rows = request.sent_rows().map(position => row_for(request, position))
  live columns = [
    data_table.column("product", "Product", sortable: false, cell_class: "wrap"),
    data_table.column("expected", "Expected", sortable: false),
    data_table.column("credited", "Credited", sortable: false),
    data_table.column("awaited", "Awaited", sortable: false),
    data_table.column("refused", "Refused", sortable: false),
    data_table.column("back", "Back with you", sortable: false),
    data_table.column("short", "Short", sortable: false),
    data_table.column("over", "Over", sortable: false),
  ]
  live table = data_table.table(@rows, row => "{row.position}", @columns, is_paged: false)

  <data_table.Table table={@table} label="Notes against the expected credit" class="comparison">
    view body() {
      <EveryRow table={@table}>
        view cell(row, field) {
          portion = request.portions.get(row.position) else return
          packs = settlement.packs_of(request, row.position)
          match field {
            "product" => <div class="two-lines">
              <span>
                {row.product} " "
                <span class="batch muted">{portion.line.goods.batch.label()}</span>
              </span>
              <small>{words.origin(portion)}</small>
            </div>
            "expected" => <Figure cents={row.expected} is_always_shown={true}/>
            "credited" => <Figure cents={row.credited} packs={packs.credited}/>
            "awaited" => <Figure cents={row.awaited} packs={packs.unanswered}/>
            "refused" => <Figure cents={row.refused} packs={packs.refused}/>
            "back" => <Figure cents={row.back} packs={packs.back}/>
            "short" => <Figure cents={row.short} is_owed={true}/>
            else => <Figure cents={row.over}/>
          }
        }
      </EveryRow>
    }
  </data_table.Table>
}

// On a phone, one that's nil is left out of its row's card.
view Figure(cents: Int, packs: Int = 0, is_always_shown: Bool = false, is_owed: Bool = false) {
  <div class="two-lines figure" class.nil={cents == 0 and packs == 0 and not is_always_shown}>
    <span class.danger={is_owed and cents > 0}>{words.money(cents)}</span>
    if packs > 0 { <small>{words.packs(packs)}</small> }
  </div>
}

fn row_for(request: Request, position: Size) -> Row {
  tally = settlement.of_row(request, position)
  Row {
    position,
    product: request.portions[position].line.goods.batch.product.title,
    expected: tally.expected,
    credited: tally.credited,
    awaited: tally.awaited,
    refused: tally.refused,
    back: tally.back,
    short: tally.short,
    over: tally.over,
  }
}
