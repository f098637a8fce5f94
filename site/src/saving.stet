// Keeps the desk in the browser's storage. The tables here say how a tab can stand, and when it may
// write.
import json
import storage
import time { Date }
import widgets/toasts
import ./calendar
import ./demo
import ./rules/desk { Desk }

pub table Standing       | is_unsaved: Bool | is_unreadable: Bool {
  saved                  | false            | false
  // The last write failed. Its change waits in this tab, and the next write includes it.
  unsaved                | true             | false
  // Another tab has saved since then. Writing would erase its work, so that fails until a reload.
  overtaken              | true             | false
  // What's stored isn't a desk that keeps the rules.
  unreadable             | false            | true
  unreadable_and_unsaved | true             | true
}

table standing_of(has_failed: Bool, is_damaged: Bool, was_replaced: Bool) -> Standing {
  false | false | _     => :saved
  true  | false | false => :unsaved
  true  | false | true  => :overtaken
  false | true  | _     => :unreadable
  true  | true  | _     => :unreadable_and_unsaved
}

type Attempt = change | save | start_over

// A merge edits the newest desk. It fails rather than write over text that the tab's desk isn't
// built on. The last two write the tab's desk, whatever is stored.
type Write = refuse | merge | refill | replace_damaged

table write_for(attempt: Attempt, standing: Standing, is_erased: Bool) -> Write {
  // A desk that's saved in place of a damaged one could credit the same packs again.
  :change     | :unreadable or :unreadable_and_unsaved | _    => :refuse
  :start_over | :unreadable or :unreadable_and_unsaved | _    => :replace_damaged
  // A merge would take the erasing for another tab's save, though there's no work there to keep.
  :save       | :unsaved or :overtaken                 | true => :refill
  _           | _                                      | _    => :merge
}

var first_desk = first_visit_desk()
live slot = storage.slot("desk", @first_desk, shows_notice: false)

// A slot stops looking at the storage once a write has failed, so a second one watches the text.
live stored_text = storage.slot<Text>("desk", "", from_text: as_text, shows_notice: false)

live is_damaged = if @slot.has_failed {
  @stored_text.found is some(text) and json.try_decode<Desk>(text) is none
} else {
  @slot.is_unreadable
}

// The text that this tab's desk is built on, and whether another had replaced it at the last
// attempt to write. Only `look_before` changes them.
var base_text: Text? = none
var was_replaced = false

pub live standing = standing_of(@slot.has_failed, @is_damaged, @was_replaced)

// It includes any changes that are waiting to be saved.
pub live desk = @slot.value

pub fn first_visit_desk() -> Desk { demo.open_desk(calendar.read_clock()) }

fn as_text(text: Str) -> Text? { text }

// Finds any save or damage that this tab hasn't heard of.
pub fn read_again() {
  @slot.read_again()
  @stored_text.read_again()
}

// Returns none if the change is refused, and says so on the page.
pub fn change<R: Owned, E>(make_change: pure fn(edit Desk) -> R fails E) -> R? fails E {
  write(:change, make_change)
}

// Saves what's waiting. That replaces damaged data only if it's a Start over of that data.
pub fn save() {
  _ = write(:save, _ => {})
}

// Even after damage, the numbers carry on from the last desk that this tab knew, if it knew one.
pub fn start_over(date: Date) { _ = write(:start_over, it => demo.renew(edit it, date)) }

// The deliveries are dated from the first visit, so they're saved even if it changes nothing.
task save_first_desk {
  if @slot.found is none and not @slot.is_unreadable { save() }
}

fn write<R: Owned, E>(attempt: Attempt, make_change: pure fn(edit Desk) -> R fails E) -> R?
    fails E {
  match look_before(attempt) {
    :refuse => {
      toasts.show("Nothing can be changed until you start over.", kind: :warning)
      none
    }
    :merge => @slot.change(make_change)
    :refill | :replace_damaged => {
      var changed = copy @desk
      answer = make_change(edit changed)
      @slot.set(changed)
      answer
    }
  }
}

fn look_before(attempt: Attempt) -> Write {
  read_again()
  allowed = write_for(attempt, @standing, @stored_text.found is none)
  if not @standing.is_unsaved or allowed == :replace_damaged { @base_text = @stored_text.found }
  @was_replaced = @stored_text.found is some(text) and text != @base_text
  allowed
}
