// All that the page saves: the ledger, and the crate that's being entered.
import json { Json }
import time { Date }
import ./goods { Goods, Line }
import ./ledger { Ledger, Request }
import ./portions { Portion }

pub type Refusal = out_of_date | nothing_to_send | unsigned

pub type Desk { pub readonly ledger: Ledger, pub readonly crate: List<Line>, next_id: Int }
pub Desk is Json

pub fn Desk.new(ledger: Ledger) -> Desk { Desk { ledger, crate: [], next_id: 1 } }

pub fn Desk.add(edit self, goods: Goods) {
  @crate.push(Line { id: @next_id, goods })
  @next_id += 1
}

pub fn Desk.correct(edit self, id: Int, goods: Goods) {
  for edit line in @crate {
    if line.id == id { line.goods = goods }
  }
}

pub fn Desk.remove(edit self, id: Int) -> Line? {
  @crate.remove(try @crate.find_where(line => line.id == id))
}

pub fn Desk.portions(self, today: Date) -> List<Portion> { @ledger.books(today).assess(@crate) }

// Files the crate as a request, and returns its number. `shown` is what the person has agreed to,
// which another tab or a new day may have changed.
pub fn Desk.finish(edit self, shown: [Portion], signed_by: Str, today: Date) -> Int {
  claim if fails { identical(self, old self) }
  claim if succeeds {
    @crate.is_empty() and @ledger.requests.last() is some(filed) and filed.portions == shown
  }

  if @portions(today) != shown { fail Refusal.out_of_date }
  if shown.all(portion => portion.bin() == :stays) { fail Refusal.nothing_to_send }
  if signed_by.is_blank() { fail Refusal.unsigned }
  number = @ledger.file(@crate, signed_by.trim(), today)
  @crate.clear()
  number
}

// By the next day, its boxes are taken to have been collected.
pub fn can_reopen(request: Request, today: Date) -> Bool { request.date == today }

// Withdraws a request, and puts its lines back in the crate. Returns false if it's too late.
pub fn Desk.reopen(edit self, number: Int, today: Date) -> Bool {
  request = @ledger.request(number) else return false
  if not can_reopen(request, today) { return false }
  @ledger.withdraw(number)
  for line in request.lines { @add(line.goods) }

  true
}
