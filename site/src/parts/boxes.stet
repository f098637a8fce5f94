// A card for each box, which lists what goes in it.
import ./barcode { Barcode }
import ./bins { BinIcon }
import ./carton_picture { CartonPicture }
import ../demo
import ../rules/expiry
import ../rules/goods { Line }
import ../rules/packing { Carton, Item }
import ../rules/portions { Bin }
import ../words

// Once the return has a `number`, each card is a label to print.
pub view Boxes(cartons: [Carton], number: Int? = none) {
  <ol class="boxes">
    for i, carton in cartons key i {
      first = carton.bins[0]
      is_joined = carton.bins.size > 1
      <li class="box bin-{first.name}">
        <div class="picture">
          <CartonPicture bin={first} packs={carton.packs} kinds={kind_of_each_pack(carton)}/>
        </div>
        <div class="label">
          <h3><BinIcon bin={first}/>{carton.bins.map(bin => bins.title(bin)).join(" + ")}</h3>
          <p class="place">"Box {i + 1} of {cartons.size} · {words.packs(carton.packs)}"</p>
          for bin in carton.bins {
            <div class="kind bin-{bin.name}">
              if is_joined { <h4><BinIcon bin={bin}/>{bins.title(bin)}</h4> }
              <p class="handling">{bins.handling(bin)}</p>
              <Contents items={carton.items.filter(item => item.portion.bin() == bin)}/>
            </div>
          }
          if number is some(finished) {
            <p class="route">"From {demo.pharmacy}"<br/>"To " <b>"{demo.wholesaler} Returns"</b></p>
            <Barcode text="R-{finished}-{i + 1}"/>
          }
        </div>
      </li>
    }
  </ol>
}

// Each entry gives its condition, since packs of one batch may belong in different boxes.
view Contents(items: [Item]) {
  <ul class="contents">
    for line, packs in packs_by_line(items) key line.id {
      goods = line.goods
      <li>
        <b class="count">"{packs} ×"</b>
        <div class="two-lines">
          {goods.batch.product.title}
          <small>
            <span class="batch">{goods.batch.label()}</span> " · Exp. {expiry.label(goods.expiry)}"
          </small>
          <small>"{goods.seal.label} · {goods.history.label}"</small>
        </div>
      </li>
    }
  </ul>
}

// Whoever packs a box can't tell which delivery a pack came from, so those are added together.
fn packs_by_line(items: [Item]) -> Map<Line, Int> {
  var counts = Map<Line, Int>()
  for item in items { counts.get_or_insert(item.portion.line, 0) += item.packs }

  counts
}

fn kind_of_each_pack(carton: Carton) -> List<Bin> {
  carton.items.flat_map(item => List.filled(item.packs, item.portion.bin()))
}
