// What the page knows, and all the ways in which that changes.
import json
import storage
import time { Date }
import widgets/toasts
import ./calendar
import ./demo
import ./note_entry { NoteEntry }
import ./rules/desk { Desk }
import ./rules/goods { Goods, Line }
import ./rules/ledger { Request }
import ./rules/notes { Note }
import ./rules/packing
import ./rules/portions { Portion }

var first_desk = first_visit_desk()

live saved = storage.slot("desk", @first_desk, shows_notice: false)
pub live is_unsaved = @saved.has_failed

// A slot stops looking at the storage while it has unsaved changes, so this one watches the text.
live saved_text = storage.slot<Text>("desk", "", from_text: as_text, shows_notice: false)

pub live is_unreadable = if @is_unsaved {
  @saved_text.found is some(text) and json.try_decode<Desk>(text) is none
} else {
  @saved.is_unreadable
}

// The text that this tab's desk is built on, and whether another had replaced it at the last save.
var base_text: Text? = none
var was_replaced = false

// Saving would erase another tab's work, so it goes on failing until a reload.
pub live is_overtaken = @is_unsaved and @was_replaced and not @is_unreadable

pub live ledger = @saved.value.ledger
pub live crate = @saved.value.crate
pub live books = @ledger.books(calendar.today)
pub live portions = @books.assess(@crate)
pub live uses_fewer_boxes = @saved.value.uses_fewer_boxes
pub live cartons = packing.pack(@portions, @uses_fewer_boxes)

pub fn first_visit_desk() -> Desk { demo.open_desk(calendar.read_clock()) }

fn as_text(text: Str) -> Text? { text }

// Unlike `is_unreadable`, this also finds damage that the tab hasn't heard of.
pub fn can_be_read() -> Bool {
  @saved.read_again()
  @saved_text.read_again()
  not @is_unreadable
}

fn look_before_saving() {
  @saved_text.read_again()
  if not @is_unsaved { @base_text = @saved_text.found }
  @was_replaced = @saved_text.found is some(text) and text != @base_text
}

// Changes the newest saved desk. If that can't be read, it says so and returns none, since a desk
// that's saved in its place could credit the same packs again.
fn change<R: Owned, E>(make_change: pure fn(edit Desk) -> R fails E) -> R? fails E {
  look_before_saving()
  if can_be_read() { return @saved.change(make_change) }
  toasts.show("Nothing can be changed until you start over.", kind: :warning)
  none
}

// The deliveries are dated from the first visit, so they're saved even if it changes nothing.
// What can't be read is left alone.
task save_first_desk {
  if @saved.found is none and not @saved.is_unreadable { save() }
}

// Unlike `set`, this keeps whatever another tab has just saved. It also leaves alone what can't be
// read, unless the change that's waiting to be saved is the Start over that replaces it.
pub fn save() {
  look_before_saving()

  // A slot takes an erased desk for another tab's save, though there's no work there to keep.
  if @is_unsaved and @saved_text.found is none { return @saved.set(copy @saved.value) }
  @saved.change(_ => {})
}

pub fn add(goods: Goods) -> Bool { change(desk => desk.add(goods)) is not none }

pub fn correct(seen: Line, goods: Goods) -> Bool? { change(desk => desk.correct(seen, goods)) }

pub action remove(id: Int) {
  overlap if running

  some(some(line)) = change(desk => desk.remove(id)) else return
  if await toasts.show_with_button("Removed {line.goods.batch.label()}.", "Undo") {
    _ = add(line.goods)
  }
}

pub fn load_sample() {
  _ = change(desk => {
    // Another tab or a double click may have filled it already.
    if not desk.crate.is_empty() { return }
    for goods in demo.sample_crate(desk.ledger) { desk.add(goods) }
  })
}

pub fn use_fewer_boxes(is_wanted: Bool) { _ = change(desk => desk.use_fewer_boxes(is_wanted)) }

// Returns the new request's number.
pub fn finish(agreed: [Portion], signed_by: Str) -> Int? {
  // This is read first, since `change` may find that another tab has chosen other boxes.
  as_shown = @uses_fewer_boxes
  date = calendar.refresh()
  change(desk => desk.finish(agreed, signed_by, date, shown_in_fewer_boxes: as_shown))
}

pub fn reopen(number: Int) -> Bool? {
  date = calendar.refresh()
  change(desk => desk.reopen(number, date))
}

pub fn record_note(seen: Request, entry: NoteEntry) -> Bool {
  note = entry.read(seen, calendar.refresh())
  change(desk => desk.record_note(seen, note)) is not none
}

pub fn remove_note(number: Int, seen: Note) { _ = change(desk => desk.remove_note(number, seen)) }

pub fn start_over() {
  // An Undo that's still on offer would bring back a line from the old crate.
  remove.stop()
  date = calendar.refresh()
  if can_be_read() {
    _ = change(desk => demo.renew(edit desk, date))
  } else {
    replace_unreadable(date)
  }
}

// The numbers carry on from the last desk that this tab knew, if it knew one.
fn replace_unreadable(date: Date) {
  var desk = copy @saved.value
  demo.renew(edit desk, date)
  (@base_text, @was_replaced) = (@saved_text.found, false)
  @saved.set(desk)
}
