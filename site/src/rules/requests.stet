// A finished return. It's called a request here, since `return` is a word of Stet's.
import time { Date }
import ./goods { Delivery, Line }
import ./notes { Note }
import ./packing { Carton }
import ./portions { Portion }
import ./promises { came_back, drawn, is_sent }

// Its portions include those that stayed at the pharmacy.
pub data Request {
  key number: Int,
  date: Date,
  signed_by: Text,
  lines: List<Line>,
  portions: List<Portion>,
  notes: List<Note> = [],
  uses_fewer_boxes: Bool = false,
}

pub fn Request.label(self) -> Text { "R-{@number}" }

pub fn Request.cartons(self) -> List<Carton> { packing.pack(@portions, @uses_fewer_boxes) }

// The return as it was signed, which no note changes.
pub fn Request.as_filed(self) -> Request { Request { ..self, notes: [] } }

// A ledger keeps each return as it was filed, so its boxes and their order never change.
pub proof fn boxes_are_as_filed(was: Request, now: Request) {
  require was.as_filed() == now.as_filed()
  claim if was.cartons() returns before and now.cartons() returns after { before == after }
}

// The rows that a note can answer for, in the statement's order.
pub fn Request.sent_rows(self) -> List<Size> {
  claim every row: Size { result.has(row) == is_sent(@portions, row) }

  rows: List<Size> = List.filled_by(@portions.size, row => row)
  rows.filter(row => @portions[row].kind() != :stays).sorted_by(row => Int(@portions[row].kind()))
}

// Its portions, less the packs that are back with the pharmacy.
pub fn Request.still_out(self) -> List<Portion> {
  claim every it: Delivery { drawn(result, it) == counted(self, it) }

  var out = copy @portions
  for note in @notes {
    for answer in note.answers { out[answer.row].packs -= answer.back }
  }

  out
}

// How many of its packs count against the delivery.
pub spec fn counted(request: Request, delivery: Delivery) -> Int {
  drawn(request.portions, delivery) - came_back(request.notes, request.portions, delivery)
}

// A later return of the same batch was matched against what the earlier one had left.
pub spec fn Request.follows_on(self, earlier: Request) -> Bool {
  @number > earlier.number and any line in @lines {
    any other in earlier.lines { line.goods.batch == other.goods.batch }
  }
}
