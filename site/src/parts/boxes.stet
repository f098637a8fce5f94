// A card for each box, which lists what goes in it.
import ./barcode { Barcode }
import ./carton_picture { CartonPicture }
import ./kinds { KindIcon }
import ../demo
import ../rules/expiry
import ../rules/goods { Line }
import ../rules/packing { Carton }
import ../rules/portions { Kind }
import ../words

// A card is never split between sheets, so it prints only the lines that are sure to fit on one.
// The rest go on further cards.
const lines_on_label = 6
const lines_on_joined_label = 4
const lines_on_further_card = 8

// Once the return has a `number`, each card is a label to print.
pub view Boxes(cartons: [Carton], number: Int? = none) {
  <ol class="boxes">
    for i, carton in cartons key i {
      first = carton.kinds[0]
      is_joined = carton.kinds.size > 1
      place = "Box {i + 1} of {cartons.size}"
      printed = lines_printed_for_each_kind(carton)
      <li class="box kind-{first.name}">
        <div class="picture">
          <CartonPicture kind={first} packs={carton.packs} kinds={kind_of_each_pack(carton)}/>
        </div>
        <div class="label">
          <h3><KindIcon kind={first}/>{carton.kinds.map(kind => kinds.title(kind)).join(" + ")}</h3>
          <p class="place">"{place} · {words.packs(carton.packs)}"</p>
          for kind in carton.kinds {
            <div class="kind kind-{kind.name}">
              if is_joined { <h4><KindIcon kind={kind}/>{kinds.title(kind)}</h4> }
              <p class="handling">{kinds.handling(kind)}</p>
              <Contents lines={lines_of(carton, kind)} printed={printed}/>
            </div>
          }
          if number is some(finished) {
            <p class="route">"From {demo.pharmacy}"<br/>"To " <b>"{demo.wholesaler} Returns"</b></p>
            <Barcode text="R-{finished}-{i + 1}"/>
          }
        </div>
      </li>
      for kind in carton.kinds {
        lines = lines_of(carton, kind)
        for from in printed..lines.size by lines_on_further_card {
          <FurtherCard
            name={if number is some(finished) { "R-{finished} · {place}" } else { place }}
            kind={kind}
            lines={lines[from..min(from + lines_on_further_card, lines.size)]}
          />
        }
      }
    }
  </ol>
}

view FurtherCard(name: Str, kind: Kind, lines: [(Line, Int)]) {
  <li class="further kind-{kind.name}">
    <div class="label">
      <p class="continued">"{name}, continued"</p>
      <h4><KindIcon kind={kind}/>{kinds.title(kind)}</h4>
      <Contents lines={lines} printed={lines.size}/>
    </div>
  </li>
}

// Each entry gives its condition, since packs of one batch may belong in different boxes.
view Contents(lines: [(Line, Int)], printed: Int) {
  <ul class="contents">
    for at, (line, packs) in lines key line.id {
      goods = line.goods
      <li class.printed-further={at >= printed}>
        <b class="count">"{packs} ×"</b>
        <div class="two-lines">
          {goods.batch.product.title}
          <small>
            <span class="batch">{goods.batch.label()}</span> " · Exp. {expiry.label(goods.expiry)}"
          </small>
          <small>"{goods.seal.label} · {goods.history.label}"</small>
        </div>
      </li>
    }
  </ul>
  if lines.size > printed {
    <p class="runs-on">
      "And {(lines.size - printed).with_noun("more line", "more lines")}, listed after this label."
    </p>
  }
}

fn lines_printed_for_each_kind(carton: Carton) -> Int {
  if carton.kinds.size == 1 { return lines_on_label }
  all_fit = carton.kinds.sum(kind => lines_of(carton, kind).size) <= lines_on_joined_label
  if all_fit { lines_on_joined_label } else { lines_on_joined_label / carton.kinds.size }
}

// Whoever packs a box can't tell which delivery a pack came from, so those are added together.
fn lines_of(carton: Carton, kind: Kind) -> List<(Line, Int)> {
  var counts = Map<Line, Int>()
  for item in carton.items {
    if item.portion.kind() == kind { counts.get_or_insert(item.portion.line, 0) += item.packs }
  }

  counts.map((line, packs) => (line, packs))
}

fn kind_of_each_pack(carton: Carton) -> List<Kind> {
  carton.items.flat_map(item => List.filled(item.packs, item.portion.kind()))
}
