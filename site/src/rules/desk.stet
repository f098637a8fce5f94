// All that the page saves: the ledger, and the crate that's being entered.
import json { Json }
import time { Date }
import ./batches { Recall }
import ./goods { Delivery, Goods, Line }
import ./ledger { Ledger, Reopening, with_note, without_note }
import ./notes { Note }
import ./portions { Portion }
import ./requests { Request }

pub type Refusal = out_of_date | nothing_to_send | unsigned

pub type Desk {
  pub readonly ledger: Ledger,
  pub readonly crate: List<Line>,
  // It means nothing while the crate is empty, since the first line begins a new crate.
  pub readonly uses_fewer_boxes: Bool = false,
  next_id: Int,
}
  // No two lines have the same id, so a correction or a removal touches just one.
  // allow(slow-guard): A crate is entered by hand.
  claim every later in 0..@crate.size {
    every earlier in 0..later { @crate[earlier].id < @crate[later].id }
  }
  claim every line in @crate { line.id < @next_id }
  // An id isn't used again, since another tab may still be showing its line.
  claim every method { @next_id >= old @next_id }
  // Each new crate begins without fewer boxes, and has them only once they're asked for.
  claim every method {
    if (old @crate).is_empty() { @crate.is_empty() or not @uses_fewer_boxes }
  }
  claim every method except [use_fewer_boxes] { old @uses_fewer_boxes or not @uses_fewer_boxes }
  claim every method except [use_fewer_boxes, add, reopen] {
    @uses_fewer_boxes == old @uses_fewer_boxes
  }
  // Only these touch the returns, whatever methods are added later.
  claim every method except [finish, reopen, record_note, remove_note, start_over] {
    @ledger == old @ledger
  }
  claim every method except [start_over] {
    @ledger.deliveries == old @ledger.deliveries and @ledger.recalls == old @ledger.recalls
  }

pub Desk is Json

spec fn goods_in(lines: [Line]) -> [Goods] { lines.map(line => line.goods) }

pub fn Desk.new(ledger: Ledger) -> Desk { Desk { ledger, crate: [], next_id: 1 } }

pub fn Desk.add(edit self, goods: Goods) {
  claim @crate == old @crate + [Line { id: old @next_id, goods }]
  claim @uses_fewer_boxes == (old @uses_fewer_boxes and not (old @crate).is_empty())

  if @crate.is_empty() { @uses_fewer_boxes = false }
  @crate.push(Line { id: @next_id, goods })
  @next_id += 1
}

// `seen` is the line as it was when the correction began. Returns false if it's no longer so.
pub fn Desk.correct(edit self, seen: Line, goods: Goods) -> Bool {
  claim result == (old @crate).has(seen)

  // Nothing is overwritten that the person hasn't seen, such as another tab's "Opened".
  claim @crate == (old @crate).map(line => if line == seen { Line { ..line, goods } } else { line })

  at = @crate.find(seen) else return false
  @crate[at].goods = goods
  true
}

pub fn Desk.remove(edit self, id: Int) -> Line? {
  claim @crate == (old @crate).filter(line => line.id != id)
  claim result == (old @crate).first_where(line => line.id == id)

  @crate.remove(try @crate.find_where(line => line.id == id))
}

pub fn Desk.use_fewer_boxes(edit self, is_wanted: Bool) {
  claim @uses_fewer_boxes == is_wanted and @crate == old @crate

  @uses_fewer_boxes = is_wanted
}

pub fn Desk.portions(self, today: Date) -> List<Portion> { @ledger.books(today).assess(@crate) }

// Files the crate as a return, and returns its number. `shown` is what the person has agreed to,
// which another tab or a new day may have changed. It gets the boxes that they were shown, whatever
// another tab has chosen since.
pub fn Desk.finish(
  edit self,
  shown: [Portion],
  signed_by: Str,
  today: Date,
  shown_in_fewer_boxes: Bool = false,
) -> Int {
  claim if fails { identical(self, old self) }
  claim succeeds
    == ((old self).portions(today) == shown
      and not signed_by.is_blank()
      and any it in shown { it.kind() != :stays })
  claim if succeeds {
    @crate.is_empty()
      and @ledger.requests.last() is some(filed)
      and filed.portions == shown
      and filed.uses_fewer_boxes == shown_in_fewer_boxes
      and filed.lines == old @crate
      and filed.number == result
      and filed.date == today
      and filed.signed_by == signed_by.trim()
      and @ledger.requests == old @ledger.requests + [filed]
  }

  if @portions(today) != shown { fail Refusal.out_of_date }
  if shown.all(portion => portion.kind() == :stays) { fail Refusal.nothing_to_send }
  if signed_by.is_blank() { fail Refusal.unsigned }
  number = @ledger.file(@crate, signed_by.trim(), today, shown_in_fewer_boxes)
  @crate.clear()
  number
}

// Withdraws a return and puts its lines back in the crate, or else says why that isn't allowed.
pub fn Desk.reopen(edit self, number: Int, today: Date) -> Reopening {
  claim (result == :allowed) == any it in old @ledger.requests {
    it.number == number
      and it.date == today
      and it.notes.is_empty()
      and every later in old @ledger.requests { not later.follows_on(it) }
  }

  claim if result != :allowed { identical(self, old self) }
  claim if result == :allowed {
    @ledger.requests == (old @ledger.requests).filter(it => it.number != number)
      and not @uses_fewer_boxes
  }

  // The crate keeps its own lines, and gains exactly the goods of that return.
  claim every at, line in old @crate { @crate.get(at) == line }
  claim every it in old @ledger.requests {
    if result == :allowed and it.number == number {
      goods_in(@crate) == goods_in(old @crate) + goods_in(it.lines)
    }
  }

  request = @ledger.request(number) else return :refused(:no_return)
  reopening = @ledger.reopening(request, today)
  if reopening != :allowed { return reopening }
  @ledger.withdraw(number)
  @uses_fewer_boxes = false
  for line in request.lines { @add(line.goods) }

  :allowed
}

pub fn Desk.record_note(edit self, seen: Request, note: Note) {
  claim succeeds == (old @ledger).can_record(seen, note)
  claim if fails { identical(self, old self) }
  claim if succeeds {
    @ledger.requests == with_note(old @ledger.requests, seen.number, note)
  }

  claim @crate == old @crate

  @ledger.record(seen, note)
}

pub fn Desk.remove_note(edit self, number: Int, seen: Note) {
  claim succeeds == (old @ledger).can_remove(number, seen)
  claim if fails { identical(self, old self) }
  claim if succeeds {
    @ledger.requests == without_note(old @ledger.requests, number, seen)
  }

  claim @crate == old @crate

  @ledger.remove_note(number, seen)
}

pub fn Desk.start_over(edit self, deliveries: [Delivery], recalls: [Recall]) {
  claim @crate.is_empty() and @ledger.requests.is_empty()
  claim @ledger.deliveries == deliveries and @ledger.recalls == recalls

  @crate.clear()
  @ledger.start_over(deliveries, recalls)
}
