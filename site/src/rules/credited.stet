// The brief's first rule, said of the packs that the wholesaler's notes have really credited. Packs
// that come back can be in two returns, and this shows that they still aren't paid for twice.
import ./goods { Delivery }
import ./ledger { Ledger }
import ./notes { Note }
import ./portions { Portion }
import ./promises { answered, answers_fit, came_back, drawn, is_from }

spec fn packs_credited(notes: [Note], portions: [Portion], delivery: Delivery) -> Int {
  notes.sum(note => note.answers.sum(it => if is_from(portions, it.row, delivery) {
    it.credited
  } else {
    0
  }))
}

pub proof fn no_delivery_is_credited_for_more_than_it_contained(ledger: Ledger) {
  claim every it in ledger.deliveries {
    ledger.requests.sum(request => packs_credited(request.notes, request.portions, it))
      <= it.packs()
  }

  prove every it in ledger.deliveries {
    every request in ledger.requests {
      packs_credited(request.notes, request.portions, it)
          + came_back(request.notes, request.portions, it)
        <= drawn(request.portions, it)
    }
  } by {
    answers_fit_the_delivery(request.notes, request.portions, it, request.portions.size)
  }
}

// This goes through the statement a row at a time.
proof fn answers_fit_the_delivery(
  notes: [Note],
  portions: [Portion],
  delivery: Delivery,
  rows: Int,
) {
  require answers_fit(notes, portions) and 0 <= rows <= portions.size
  claim packs_credited(notes, portions[..rows], delivery)
      + came_back(notes, portions[..rows], delivery)
    <= drawn(portions[..rows], delivery)

  if rows == 0 { return }
  answers_fit_the_delivery(notes, portions, delivery, rows - 1)
  one_more_row(notes, portions[..rows - 1], portions[rows - 1], delivery)
  prove answered(notes, rows - 1) <= portions[rows - 1].packs
}

proof fn one_more_row(notes: [Note], before: [Portion], last: Portion, delivery: Delivery) {
  claim packs_credited(notes, before + [last], delivery)
      + came_back(notes, before + [last], delivery)
    <= packs_credited(notes, before, delivery)
      + came_back(notes, before, delivery)
      + if is_from([last], 0, delivery) { answered(notes, before.size) } else { 0 }

  if notes.is_empty() { return }
  one_more_row(notes[1..], before, last, delivery)
  answers = notes[0].answers
  prove answers.sum(it => if is_from(before + [last], it.row, delivery) { it.credited } else { 0 })
      + answers.sum(it => if is_from(before + [last], it.row, delivery) { it.back } else { 0 })
    <= answers.sum(it => if is_from(before, it.row, delivery) { it.credited } else { 0 })
      + answers.sum(it => if is_from(before, it.row, delivery) { it.back } else { 0 })
      + if is_from([last], 0, delivery) {
        answers.sum(it => if it.row == before.size {
          it.credited + it.refused + it.back
        } else {
          0
        })
      } else {
        0
      }
}
