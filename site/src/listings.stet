// Divides a box's lines between its printed label and the further cards that follow it.
import ./rules/goods { Line }
import ./rules/packing { Carton }
import ./rules/portions { Kind }

// A card is never split between sheets, so it prints only the lines that are sure to fit on one.
const lines_on_label = 6
const lines_on_joined_label = 4
const lines_on_further_card = 8

// The lines of one kind in a box, each with its packs. The first `on_label` of them are printed on
// the label, and the rest run on.
pub data Listing { key kind: Kind, lines: List<(Line, Int)>, on_label: Size }

pub fn Listing.run_on(self) -> [(Line, Int)] { @lines[@on_label..] }

pub fn Listing.further_cards(self) -> List<[(Line, Int)]> {
  @run_on().chunks(lines_on_further_card).list()
}

pub fn of(carton: Carton) -> List<Listing> {
  var listings = carton.kinds.map(kind => whole_listing(carton, kind))
  room = if listings.size == 1 { lines_on_label } else { lines_on_joined_label }

  // If they don't all fit, each kind gets an equal share of the label.
  if listings.sum(it => it.lines.size) > room {
    share = room / listings.size
    for edit it in listings { it.on_label = min(it.on_label, share) }
  }

  listings
}

// Whoever packs a box can't tell which delivery a pack came from, so those are added together.
fn whole_listing(carton: Carton, kind: Kind) -> Listing {
  var counts = Map<Line, Int>()
  for item in carton.items {
    if item.portion.kind() == kind { counts.get_or_insert(item.portion.line, 0) += item.packs }
  }

  Listing { kind, lines: counts.map((line, packs) => (line, packs)), on_label: counts.size }
}
