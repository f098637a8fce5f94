// A pharmacy's deliveries, and every return that has been made against them.
import json { Json }
import time { Date }
import ./batches { Recall }
import ./goods { Delivery, Line }
import ./matching { Books }
import ./notes { Note }
import ./portions { Portion, packs_from }
import ./promises { answered, answers_fit, drawn, is_justified, packs_entered, packs_of_line }
import ./requests { Request, counted }

const first_number = 1041

pub type Reopening = allowed | refused(NotReopened)

// Why a return can't be reopened. `waits_for` has the number of a later one to reopen first.
pub type NotReopened = no_return | has_note | too_old | waits_for(Int)

// Why a note wasn't removed.
pub type NotRemoved = already_gone | overdraws(List<Delivery>)

pub type Ledger {
  pub readonly deliveries: List<Delivery>,
  pub readonly recalls: List<Recall>,
  pub readonly requests: List<Request>,
  next_number: Int,
}
  // No delivery has more packs counting against it than it contained. Those are all the packs that
  // the returns took from it, less any that a note says are back.
  // allow(slow-guard): It's read from this browser's own storage, and has a score of deliveries.
  claim every it in @deliveries { returned(@requests, it) <= it.packs() }
  // allow(slow-guard): The same goes for this.
  claim every request in @requests {
    every it in request.portions { is_justified(it, @deliveries, @recalls, request.date) }
  }
  // A return's lines, which reopening gives back, are exactly the packs that it decided on.
  // allow(slow-guard): A crate is entered by hand.
  claim every request in @requests { accounts_for_its_lines(request) }
  // allow(slow-guard): So are its notes.
  claim every request in @requests { answers_fit(request.notes, request.portions) }
  // No two returns have the same number, and none has a number that's still to be given out.
  // allow(slow-guard): A pharmacy makes a few returns a week.
  claim every later in 0..@requests.size {
    every earlier in 0..later { @requests[earlier].number < @requests[later].number }
  }
  claim every request in @requests { request.number < @next_number }
  // Nothing frees a number to be used again, since it may be on a label that has been printed.
  claim every method { @next_number >= old @next_number }
  claim every method except [start_over] {
    @deliveries == old @deliveries and @recalls == old @recalls
  }
  // Only its notes ever change in a finished return.
  claim every method {
    every now in @requests {
      every was in old @requests {
        if was.number == now.number { was.as_filed() == now.as_filed() }
      }
    }
  }
  // A return's credit and reasons rest on what its deliveries had left, so while it stands, nothing
  // changes what the returns before it were matched to, in any delivery of its batches.
  claim every method {
    every request in @requests {
      every line in request.lines {
        every it in @deliveries {
          if it.batch == line.goods.batch
              and any was in old @requests { was.number == request.number } {
            returned_before(@requests, request, it) == returned_before(old @requests, request, it)
          }
        }
      }
    }
  }

pub Ledger is Json

spec fn returned(requests: [Request], delivery: Delivery) -> Int {
  requests.sum(request => counted(request, delivery))
}

spec fn returned_before(requests: [Request], later: Request, delivery: Delivery) -> Int {
  requests.sum(it => if it.number < later.number { drawn(it.portions, delivery) } else { 0 })
}

spec fn accounts_for_its_lines(request: Request) -> Bool {
  are_its_own = every it in request.portions { request.lines.has(it.line) }
  are_its_own and every line in request.lines {
    packs_of_line(request.portions, line.id) == packs_entered(request.lines, line.id)
  }
}

pub fn Ledger.new(deliveries: [Delivery], recalls: [Recall]) -> Ledger {
  Ledger { deliveries, recalls, requests: [], next_number: first_number }
}

pub fn Ledger.books(self, today: Date) -> Books {
  claim result.deliveries == @deliveries and result.recalls == @recalls and result.today == today
  claim every it: Delivery { drawn(result.earlier, it) == returned(@requests, it) }

  Books { deliveries: @deliveries, recalls: @recalls, earlier: all_still_out(@requests), today }
}

fn all_still_out(requests: [Request]) -> List<Portion> {
  claim every it: Delivery { drawn(result, it) == returned(requests, it) }

  var out = List<Portion>()
  for request in requests { out.append(request.still_out()) }

  out
}

pub fn Ledger.request(self, number: Int) -> Request? {
  claim if result is some(found) { @requests.has(found) and found.number == number }
  claim every it in @requests {
    if it.number == number { result == it }
  }

  @requests.first_where(request => request.number == number)
}

// A later return is named last, since reopening that wouldn't help with the other reasons.
pub fn Ledger.reopening(self, request: Request, today: Date) -> Reopening {
  if not request.notes.is_empty() { return :refused(:has_note) }

  // By the next day, its boxes are taken to have been collected.
  if request.date != today { return :refused(:too_old) }
  if @to_reopen_before(request) is some(later) {
    :refused(:waits_for(later.number))
  } else {
    :allowed
  }
}

// The latest of the returns that have to be reopened before this one can be.
fn Ledger.to_reopen_before(self, request: Request) -> Request? {
  claim if result is some(found) { @requests.has(found) and found.follows_on(request) }
  claim every it in @requests {
    if it.follows_on(request) { result is some(found) and found.number >= it.number }
  }

  batches = request.lines.map(line => line.goods.batch)
  @requests.last_where(
    it => it.number > request.number and it.lines.any(line => batches.has(line.goods.batch))
  )
}

// Gives the new return's number.
pub fn Ledger.file(
  edit self,
  lines: [Line],
  signed_by: Str,
  date: Date,
  uses_fewer_boxes: Bool,
) -> Int {
  claim result == old @next_number
  claim @requests.last() is some(filed)
    and @requests == old @requests + [filed]
    and filed.number == result
    and filed.date == date
    and filed.signed_by == signed_by
    and filed.lines == lines
    and filed.notes.is_empty()
    and filed.uses_fewer_boxes == uses_fewer_boxes

  portions = @books(date).assess(lines)
  @requests.push(Request {
    number: @next_number,
    date,
    signed_by,
    lines,
    portions,
    uses_fewer_boxes,
  })

  @next_number += 1
  @next_number - 1
}

pub fn Ledger.withdraw(edit self, number: Int) {
  proved require every it in @requests { it.number != number or it.notes.is_empty() }
  proved require every it in @requests {
    every later in @requests { not (it.number == number and later.follows_on(it)) }
  }

  claim @requests == (old @requests).filter(it => it.number != number)

  at = @requests.find_where(request => request.number == number) else return
  _ = @requests.remove(at)
}

// `seen` is the return that the note was filled in for, whatever notes it had then.
pub fn Ledger.record(edit self, seen: Request, note: Note) {
  claim succeeds == (old self).can_record(seen, note)
  claim if fails { identical(self, old self) }
  claim if succeeds { @requests == with_note(old @requests, seen.number, note) }

  at = @requests.find_where(it => it.as_filed() == seen.as_filed())
    else fail notes.Refusal.no_return
  note.check(@requests[at].notes, @requests[at].portions)
  @requests[at].notes.push(note)
}

pub spec fn Ledger.can_record(self, seen: Request, note: Note) -> Bool {
  any it in @requests {
    it.as_filed() == seen.as_filed() and note.can_follow(it.notes, it.portions)
  }
}

pub spec fn with_note(requests: [Request], number: Int, note: Note) -> [Request] {
  requests.map(it => if it.number == number {
    Request { ..it, notes: it.notes + [note] }
  } else {
    it
  })
}

// `seen` is the note as it was shown, since another tab may have put a new one in its place.
pub fn Ledger.remove_note(edit self, number: Int, seen: Note) {
  claim succeeds == (old self).can_remove(number, seen)
  claim if fails { identical(self, old self) }
  claim if succeeds { @requests == without_note(old @requests, number, seen) }

  at = @requests.find_where(it => it.number == number and it.notes.has(seen))
    else fail NotRemoved.already_gone
  var after = copy @requests
  after[at].notes.retain(it => it != seen)
  prove every row: Int {
    answered(after[at].notes, row) <= answered(@requests[at].notes, row)
  }

  // The packs that it said were back count again, and may have been returned again since.
  out = all_still_out(after)
  overdrawn = @deliveries.filter(it => packs_from(out, it) > it.packs())
  if not overdrawn.is_empty() { fail NotRemoved.overdraws(overdrawn) }
  @requests = after
}

pub spec fn Ledger.can_remove(self, number: Int, note: Note) -> Bool {
  is_there = any it in @requests { it.number == number and it.notes.has(note) }
  is_there and every it in @deliveries {
    returned(without_note(@requests, number, note), it) <= it.packs()
  }
}

pub spec fn without_note(requests: [Request], number: Int, note: Note) -> [Request] {
  requests.map(it => if it.number == number {
    Request { ..it, notes: it.notes.filter(other => other != note) }
  } else {
    it
  })
}

pub fn Ledger.start_over(edit self, deliveries: [Delivery], recalls: [Recall]) {
  claim @deliveries == deliveries and @recalls == recalls and @requests.is_empty()

  self = Ledger { deliveries, recalls, requests: [], next_number: @next_number }
}
