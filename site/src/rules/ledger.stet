// A pharmacy's deliveries, and every return that has been made against them.
import json { Json }
import time { Date }
import ./batches { Recall }
import ./goods { Delivery, Line }
import ./matching { Books }
import ./portions { Portion }
import ./promises { drawn, is_justified, packs_entered, packs_of_line }

const first_number = 1041

// A finished return. Its portions include those that stayed at the pharmacy.
pub data Request {
  key number: Int,
  date: Date,
  signed_by: Text,
  lines: List<Line>,
  portions: List<Portion>,
}

pub fn Request.label(self) -> Text { "R-{@number}" }

// A later return of the same batch was matched against what the earlier one had left.
pub spec fn Request.follows_on(self, earlier: Request) -> Bool {
  @number > earlier.number and any line in @lines {
    any other in earlier.lines { line.goods.batch == other.goods.batch }
  }
}

pub type Ledger {
  pub readonly deliveries: List<Delivery>,
  pub readonly recalls: List<Recall>,
  pub readonly requests: List<Request>,
  next_number: Int,
}
  // No delivery is credited for more packs than it contained, counting every return.
  // allow(slow-guard): It's read from this browser's own storage, and has a score of deliveries.
  claim every it in @deliveries { returned(@requests, it) <= it.packs() }
  // allow(slow-guard): The same goes for this.
  claim every request in @requests {
    every it in request.portions { is_justified(it, @deliveries, @recalls, request.date) }
  }
  // A return's lines, which reopening gives back, are exactly the packs that it decided on.
  // allow(slow-guard): A crate is entered by hand.
  claim every request in @requests { accounts_for_its_lines(request) }
  // No two returns have the same number, and none has a number that's still to be given out.
  // allow(slow-guard): A pharmacy makes a few returns a week.
  claim every later in 0..@requests.size {
    every earlier in 0..later { @requests[earlier].number < @requests[later].number }
  }
  claim every request in @requests { request.number < @next_number }
  // Nothing frees a number to be used again, since it may be on a label that has been printed.
  claim every method { @next_number >= old @next_number }
  claim every method except [start_over] {
    @deliveries == old @deliveries and @recalls == old @recalls
  }
  // A return's credit and reasons rest on what its deliveries had left, so while it stands, nothing
  // changes what the returns before it took from any delivery of its batches.
  claim every method {
    every request in @requests {
      every line in request.lines {
        every it in @deliveries {
          if (old @requests).has(request) and it.batch == line.goods.batch {
            returned_before(@requests, request, it) == returned_before(old @requests, request, it)
          }
        }
      }
    }
  }

pub Ledger is Json

spec fn returned(requests: [Request], delivery: Delivery) -> Int {
  requests.sum(request => drawn(request.portions, delivery))
}

spec fn returned_before(requests: [Request], later: Request, delivery: Delivery) -> Int {
  requests.sum(it => if it.number < later.number { drawn(it.portions, delivery) } else { 0 })
}

spec fn accounts_for_its_lines(request: Request) -> Bool {
  are_its_own = every it in request.portions { request.lines.has(it.line) }
  are_its_own and every line in request.lines {
    packs_of_line(request.portions, line.id) == packs_entered(request.lines, line.id)
  }
}

pub fn Ledger.new(deliveries: [Delivery], recalls: [Recall]) -> Ledger {
  Ledger { deliveries, recalls, requests: [], next_number: first_number }
}

pub fn Ledger.books(self, today: Date) -> Books {
  claim result.deliveries == @deliveries and result.recalls == @recalls and result.today == today
  claim every it: Delivery { drawn(result.earlier, it) == returned(@requests, it) }

  var earlier = List<Portion>()
  for request in @requests { earlier.extend(request.portions) }

  Books { deliveries: @deliveries, recalls: @recalls, earlier, today }
}

pub fn Ledger.request(self, number: Int) -> Request? {
  claim if result is some(found) { @requests.has(found) and found.number == number }
  claim every it in @requests {
    if it.number == number { result == it }
  }

  @requests.first_where(request => request.number == number)
}

// The latest of the returns that have to be reopened before this one can be.
pub fn Ledger.to_reopen_before(self, request: Request) -> Request? {
  claim if result is some(found) { @requests.has(found) and found.follows_on(request) }
  claim every it in @requests {
    if it.follows_on(request) { result is some(found) and found.number >= it.number }
  }

  batches = request.lines.map(line => line.goods.batch)
  @requests.last_where(
    it => it.number > request.number and it.lines.any(line => batches.has(line.goods.batch))
  )
}

// Returns the new request's number.
pub fn Ledger.file(edit self, lines: [Line], signed_by: Str, date: Date) -> Int {
  claim result == old @next_number
  claim @requests.last() is some(filed)
    and @requests == old @requests + [filed]
    and filed.number == result
    and filed.date == date
    and filed.signed_by == signed_by
    and filed.lines == lines

  portions = @books(date).assess(lines)
  @requests.push(Request { number: @next_number, date, signed_by, lines, portions })
  @next_number += 1
  @next_number - 1
}

pub fn Ledger.withdraw(edit self, number: Int) {
  proved require every it in @requests {
    every later in @requests { not (it.number == number and later.follows_on(it)) }
  }

  claim @requests == (old @requests).filter(it => it.number != number)

  at = @requests.find_where(request => request.number == number) else return
  _ = @requests.remove(at)
}

pub fn Ledger.start_over(edit self, deliveries: [Delivery], recalls: [Recall]) {
  claim @deliveries == deliveries and @recalls == recalls and @requests.is_empty()

  self = Ledger { deliveries, recalls, requests: [], next_number: @next_number }
}
