// A card for each box, which lists what goes in it.
import ./barcode { Barcode }
import ./bins { BinIcon }
import ./carton_picture { CartonPicture }
import ../demo
import ../rules/expiry
import ../rules/goods { Line }
import ../rules/packing { Carton }
import ../words

// Once the return has a `number`, each card is a label to print.
pub view Boxes(cartons: [Carton], number: Int? = none) {
  <ol class="boxes">
    for i, carton in cartons key i {
      bin = carton.bins[0]
      <li class="box bin-{bin.name}">
        <div class="picture"><CartonPicture bin={bin} packs={carton.packs}/></div>
        <div class="label">
          <h3><BinIcon bin={bin}/>{bins.title(bin)}</h3>
          <p class="place">"Box {i + 1} of {cartons.size} · {words.packs(carton.packs)}"</p>
          <p class="handling">{bins.handling(bin)}</p>
          <Contents carton={carton}/>
          if number is some(finished) {
            <p class="route">"From {demo.pharmacy}"<br/>"To " <b>"{demo.wholesaler} Returns"</b></p>
            <Barcode text="R-{finished}-{i + 1}"/>
          }
        </div>
      </li>
    }
  </ol>
}

// Each entry gives its condition, since packs of one batch may belong in different boxes.
view Contents(carton: Carton) {
  <ul class="contents">
    for line, packs in packs_by_line(carton) key line.id {
      goods = line.goods
      <li>
        <b class="count">"{packs} ×"</b>
        <div class="two-lines">
          {goods.batch.product.title}
          <small>
            <span class="batch">{goods.batch.label()}</span> " · Exp. {expiry.label(goods.expiry)}"
          </small>
          <small>"{goods.seal.label} · {goods.history.label}"</small>
        </div>
      </li>
    }
  </ul>
}

// Whoever packs a box can't tell which delivery a pack came from, so those are added together.
fn packs_by_line(carton: Carton) -> Map<Line, Int> {
  var counts = Map<Line, Int>()
  for item in carton.items { counts.get_or_insert(item.portion.line, 0) += item.packs }

  counts
}
