// What the page knows, and all the ways in which that changes.
import locale
import storage
import time { Date }
import widgets/toasts
import ./demo
import ./rules/desk { Desk }
import ./rules/goods { Goods, Line }
import ./rules/packing
import ./rules/portions { Portion }

pub var today = current_date()
var first_desk = first_visit_desk()

live saved = storage.slot("desk", @first_desk, shows_notice: false)
pub live is_unreadable = @saved.is_unreadable
pub live is_unsaved = @saved.has_failed

pub live ledger = @saved.value.ledger
pub live crate = @saved.value.crate
pub live books = @ledger.books(@today)
pub live portions = @books.assess(@crate)
pub live cartons = packing.pack(@portions)

pub fn first_visit_desk() -> Desk { demo.open_desk(current_date()) }

fn current_date() -> Date { locale.local_date(Clock.now()) else time.date(Clock.now()) }

fn refresh_date() -> Date {
  @today = current_date()
  @today
}

// The deliveries are dated from the first visit, so they're saved even if it changes nothing.
// What can't be read is left alone.
task save_first_desk {
  if @saved.found is none and not @saved.is_unreadable { save() }
}

// Unlike `set`, this keeps whatever another tab has just saved.
pub fn save() {
  @saved.change(_ => {})
}

// A page that's left open overnight has to see its windows close.
task follow_the_date {
  loop {
    await sleep(1m)
    _ = refresh_date()
  }
}

pub fn add(goods: Goods) { @saved.change(desk => desk.add(goods)) }

pub fn correct(seen: Line, goods: Goods) -> Bool {
  @saved.change(desk => desk.correct(seen, goods))
}

pub action remove(id: Int) {
  overlap if running

  line = @saved.change(desk => desk.remove(id)) else return
  if await toasts.show_with_button("Removed {line.goods.batch.label()}.", "Undo") {
    add(line.goods)
  }
}

pub fn load_sample() {
  @saved.change(desk => {
    // Another tab or a double click may have filled it already.
    if not desk.crate.is_empty() { return }
    for goods in demo.sample_crate(desk.ledger) { desk.add(goods) }
  })
}

// Returns the new request's number.
pub fn finish(agreed: [Portion], signed_by: Str) -> Int {
  date = refresh_date()
  @saved.change(desk => desk.finish(agreed, signed_by, date))
}

pub fn reopen(number: Int) -> Bool {
  date = refresh_date()
  @saved.change(desk => desk.reopen(number, date))
}

pub fn start_over() {
  // An Undo that's still on offer would bring back a line from the old crate.
  remove.stop()
  date = refresh_date()
  @saved.change(desk => demo.renew(edit desk, date))
}
