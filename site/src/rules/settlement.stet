// Compares a return's credit notes with the credit that was expected.
import time { Date }
import ./goods { Cents }
import ./notes { Answer, Note }
import ./promises { answered, answers_fit }
import ./published
import ./requests { Request }

const overdue_days = 30

// What has become of one row's packs.
pub data Packs { credited: Int, refused: Int, back: Int, unanswered: Int }

pub type Tally {
  pub readonly expected: Cents,
  pub readonly credited: Cents,
  pub readonly awaited: Cents,
  pub readonly refused: Cents,
  pub readonly back: Cents,
  pub readonly short: Cents,
  pub readonly over: Cents,
}
  // Every cent that was expected is accounted for.
  claim @expected == @credited + @awaited + @refused + @back + @short - @over
  claim @short >= 0 and @over >= 0

pub table Status | label: Str {
  overdue        | "Overdue"
  awaiting       | "Awaiting"
  short          | "Short"
  settled        | "Settled"
}

fn total(notes: [Note], row: Int, part: fn(Answer) -> Int) -> Int {
  notes.sum(note => note.answers.sum(it => if it.row == row { part(it) } else { 0 }))
}

proof fn answers_add_up(notes: [Note], row: Int) {
  claim answered(notes, row)
    == notes.sum(note => note.answers.sum(it => if it.row == row { it.credited } else { 0 }))
      + notes.sum(note => note.answers.sum(it => if it.row == row { it.refused } else { 0 }))
      + notes.sum(note => note.answers.sum(it => if it.row == row { it.back } else { 0 }))

  if notes.is_empty() { return }
  answers_add_up(notes[1..], row)
  answers = notes[0].answers
  prove answers.sum(it => if it.row == row { it.credited + it.refused + it.back } else { 0 })
    == answers.sum(it => if it.row == row { it.credited } else { 0 })
      + answers.sum(it => if it.row == row { it.refused } else { 0 })
      + answers.sum(it => if it.row == row { it.back } else { 0 })
}

pub fn packs_of(request: Request, row: Size) -> Packs {
  // Each pack is in just one of the four.
  claim result.credited + result.refused + result.back + result.unanswered
    == request.portions[row].packs

  proof answers_add_up(request.notes, row)
  Packs {
    credited: total(request.notes, row, it => it.credited),
    refused: total(request.notes, row, it => it.refused),
    back: total(request.notes, row, it => it.back),
    unanswered: request.portions[row].packs - notes.packs_answered(request.notes, row),
  }
}

pub fn of_row(request: Request, row: Size) -> Tally {
  claim result.expected == published.credit(request.portions[row])
  claim result.credited == published.credited(request, row)
  claim result.awaited == published.awaited(request, row)
  claim result.refused == published.refused(request, row)
  claim result.back == published.back(request, row)
  claim result.short == max(0, published.shortfall(request, row))
  claim result.over == max(0, -published.shortfall(request, row))

  // The wholesaler is never said to owe more for a row than was expected of it.
  claim if answers_fit(request.notes, request.portions) {
    0 <= result.awaited and result.awaited + result.short <= result.expected
  }

  portion = request.portions[row]
  (packs, price) = (packs_of(request, row), portion.credit_per_pack())
  credited = total(request.notes, row, it => it.amount)
  due = packs.credited * price
  prove credited >= 0 and price >= 0
  prove 0 <= packs.credited <= answered(request.notes, row)
  prove if answers_fit(request.notes, request.portions) { packs.unanswered >= 0 }
  Tally {
    expected: portion.credit(),
    credited,
    awaited: packs.unanswered * price,
    refused: packs.refused * price,
    back: packs.back * price,
    short: max(0, due - credited),
    over: max(0, credited - due),
  }
}

spec fn rows(request: Request) -> [Int] { range_list(0, request.portions.size) }

// Short and Over are added up apart, so that one row's never cancels another's.
pub fn of(request: Request) -> Tally {
  claim result.expected == request.portions.sum(it => published.credit(it))
  claim result.credited == rows(request).sum(row => published.credited(request, row))
  claim result.awaited == rows(request).sum(row => published.awaited(request, row))
  claim result.refused == rows(request).sum(row => published.refused(request, row))
  claim result.back == rows(request).sum(row => published.back(request, row))
  claim result.short == rows(request).sum(row => max(0, published.shortfall(request, row)))

  var sum = Tally { expected: 0, credited: 0, awaited: 0, refused: 0, back: 0, short: 0, over: 0 }
  for row in 0..request.portions.size {
    it = of_row(request, row)
    sum = Tally {
      expected: sum.expected + it.expected,
      credited: sum.credited + it.credited,
      awaited: sum.awaited + it.awaited,
      refused: sum.refused + it.refused,
      back: sum.back + it.back,
      short: sum.short + it.short,
      over: sum.over + it.over,
    }
  }

  sum
}

pub fn status(request: Request, today: Date) -> Status {
  claim result == published.status(request, today)

  var is_short = false
  for row in 0..request.portions.size {
    tally = of_row(request, row)
    if tally.awaited > 0 {
      return if time.days_between(request.date, today) > overdue_days {
        :overdue
      } else {
        :awaiting
      }
    }

    if tally.short > 0 { is_short = true }
  }

  if is_short { :short } else { :settled }
}
