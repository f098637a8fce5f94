// A card for each box, which lists what goes in it. On paper, the card is the box's label, and a
// long list runs on to further cards.
//
// The page may be printed at any moment, so a line that runs on is drawn twice: on the label, for
// the screen, and on a further card, for paper. boxes.css hides whichever copy isn't wanted.
import ./barcode { Barcode }
import ./carton_picture { CartonPicture }
import ./kinds { KindIcon }
import ../demo
import ../listings { Listing }
import ../rules/expiry
import ../rules/goods { Line }
import ../rules/packing { Carton }
import ../rules/portions { Kind }
import ../words

// Once the return has a `number`, each label has its address and barcode.
pub view Boxes(cartons: [Carton], number: Int? = none) {
  <ol class="boxes">
    for i, carton in cartons key i {
      place = "Box {i + 1} of {cartons.size}"
      listed = listings.of(carton)
      <li class="box kind-{carton.kinds[0].name}">
        <Picture carton={carton}/>
        <Label
          place="{place} · {words.packs(carton.packs)}"
          listed={listed}
          barcode={number.map(it => "R-{it}-{i + 1}")}
        />
      </li>
      for listing in listed {
        <FurtherCards box={number.map(it => "R-{it} · {place}") else place} listing={listing}/>
      }
    }
  </ol>
}

view Picture(carton: Carton) {
  of_each_pack = carton.items.flat_map(item => List.filled(item.packs, item.portion.kind()))

  <div class="picture">
    <CartonPicture kind={carton.kinds[0]} packs={carton.packs} kinds={of_each_pack}/>
  </div>
}

view Label(place: Str, listed: [Listing], barcode: Text?) {
  <div class="label">
    <h3><KindIcon kind={listed[0].kind}/>{listed.map(it => kinds.title(it.kind)).join(" + ")}</h3>
    <p class="place">{place}</p>
    for listing in listed {
      <KindOnLabel listing={listing} has_heading={listed.size > 1}/>
    }
    if barcode is some(text) {
      <p class="route">"From {demo.pharmacy}"<br/>"To " <b>"{demo.wholesaler} Returns"</b></p>
      <Barcode text={text}/>
    }
  </div>
}

view KindOnLabel(listing: Listing, has_heading: Bool) {
  more = listing.run_on().size

  <div class="kind kind-{listing.kind.name}">
    if has_heading { <Heading kind={listing.kind}/> }
    <p class="handling">{kinds.handling(listing.kind)}</p>
    <ul class="contents">
      for at, (line, packs) in listing.lines key line.id {
        <ListedLine line={line} packs={packs} is_screen_only={at >= listing.on_label}/>
      }
    </ul>
    if more > 0 {
      <p class="runs-on">
        "And {more.with_noun("more line", "more lines")}, listed after this label."
      </p>
    }
  </div>
}

view FurtherCards(box: Str, listing: Listing) {
  for i, lines in listing.further_cards() key i {
    <li class="further kind-{listing.kind.name}">
      <div class="label">
        <p class="continued">"{box}, continued"</p>
        <Heading kind={listing.kind}/>
        <ul class="contents">
          for (line, packs) in lines key line.id { <ListedLine line={line} packs={packs}/> }
        </ul>
      </div>
    </li>
  }
}

view Heading(kind: Kind) {
  <h4><KindIcon kind={kind}/>{kinds.title(kind)}</h4>
}

// It gives the packs' condition, since packs of one batch may belong in different boxes.
view ListedLine(line: Line, packs: Int, is_screen_only: Bool = false) {
  goods = line.goods

  <li class.screen-only={is_screen_only}>
    <b class="count">"{packs} ×"</b>
    <div class="two-lines">
      {goods.batch.product.title}
      <small>
        <span class="batch">{goods.batch.label()}</span> " · Exp. {expiry.label(goods.expiry)}"
      </small>
      <small>"{goods.seal.label} · {goods.history.label}"</small>
    </div>
  </li>
}
