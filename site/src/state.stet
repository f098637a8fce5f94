// What's on the desk, and all the ways in which that changes. saving.stet keeps it.
import widgets/toasts
import ./calendar
import ./demo
import ./note_entry { NoteEntry }
import ./rules/goods { Goods, Line }
import ./rules/ledger { Reopening }
import ./rules/notes { Note }
import ./rules/packing
import ./rules/portions { Portion }
import ./rules/requests { Request }
import ./saving { change }

pub live ledger = saving.desk.ledger
pub live crate = saving.desk.crate
pub live books = @ledger.books(calendar.today)
pub live portions = @books.assess(@crate)
pub live uses_fewer_boxes = saving.desk.uses_fewer_boxes
pub live cartons = packing.pack(@portions, @uses_fewer_boxes)

pub fn add(goods: Goods) -> Bool { change(desk => desk.add(goods)) is not none }

pub fn correct(seen: Line, goods: Goods) -> Bool? { change(desk => desk.correct(seen, goods)) }

pub action remove(id: Int) {
  overlap if running

  some(some(line)) = change(desk => desk.remove(id)) else return
  if await toasts.show_with_button("Removed {line.goods.batch.label()}.", "Undo") {
    _ = add(line.goods)
  }
}

pub fn load_sample() {
  _ = change(desk => {
    // Another tab or a double click may have filled it already.
    if not desk.crate.is_empty() { return }
    for goods in demo.sample_crate(desk.ledger) { desk.add(goods) }
  })
}

pub fn use_fewer_boxes(is_wanted: Bool) { _ = change(desk => desk.use_fewer_boxes(is_wanted)) }

// Gives the new return's number.
pub fn finish(agreed: [Portion], signed_by: Str) -> Int? {
  // This is read first, since `change` may find that another tab has chosen other boxes.
  as_shown = @uses_fewer_boxes
  date = calendar.refresh()
  change(desk => desk.finish(agreed, signed_by, date, shown_in_fewer_boxes: as_shown))
}

pub fn reopen(number: Int) -> Reopening? {
  date = calendar.refresh()
  change(desk => desk.reopen(number, date))
}

pub fn record_note(seen: Request, entry: NoteEntry) -> Bool {
  note = entry.read(seen, calendar.refresh())
  change(desk => desk.record_note(seen, note)) is not none
}

pub fn remove_note(number: Int, seen: Note) { _ = change(desk => desk.remove_note(number, seen)) }

pub fn start_over() {
  // An Undo that's still on offer would bring back a line from the old crate.
  remove.stop()
  saving.start_over(calendar.refresh())
}
