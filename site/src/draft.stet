// The entry that's open in the form, and those that were interrupted and are waiting for it.
import json { Json }
import ./entry { Entry }
import ./rules/goods { Delivery, History, Line, Seal }

// New packs, or a correction to `correcting`, which is the line as it was when that began.
pub data Draft { typed: Entry = Entry(), correcting: Line? = none }

// A line doesn't record who gave its expiry, so one that its batch was delivered with is filled in
// afresh, as if the batch had been picked.
pub fn Draft.of(line: Line, deliveries: [Delivery]) -> Draft {
  claim result.correcting == line
  claim result.typed.expiry.is_typed() == every it in deliveries {
    it.batch != line.goods.batch or it.expiry != line.goods.expiry
  }

  claim result.typed.expiry.is_typed() or result.typed.suggested_for == line.goods.batch
  claim result.typed.seal == line.goods.seal and result.typed.history == line.goods.history

  goods = line.goods
  var typed = Entry.from_goods(goods)
  if deliveries.any(it => it.batch == goods.batch and it.expiry == goods.expiry) {
    typed.enter_expiry("")
    typed.pick(goods.batch, goods.expiry)
  }

  Draft { typed, correcting: line }
}

fn Draft.start(self) -> Entry {
  if @correcting is some(line) { Entry.from_goods(line.goods) } else { Entry() }
}

pub fn Draft.has_changes(self) -> Bool {
  // A change to any field that a person fills in counts, and nothing else does.
  claim result == (filled_in(@typed) != filled_in(@start()))

  not @typed.reads_the_same(@start())
}

spec fn filled_in(entry: Entry) -> (Text, Text, Text, Text, Seal?, History?) {
  (entry.batch, entry.expiry.text, entry.cases, entry.loose, entry.seal, entry.history)
}

pub data Drafts { open: Draft = Draft {}, waiting: List<Draft> = [] }

pub Drafts is Json

pub fn Drafts.are_unfinished(self) -> Bool {
  @open.has_changes() or @open.correcting is not none or not @waiting.is_empty()
}

// If a correction of the same line is under way, it's taken up where it was left.
pub fn Drafts.begin(edit self, next: Draft) {
  claim @open.correcting == next.correcting

  // Nothing that has been typed is lost.
  claim every it in old @waiting + [old @open] {
    if it.has_changes() { @open == it or @waiting.has(it) }
  }

  if @open.has_changes() { @waiting.push(@open) }
  earlier =
    @waiting.find_where(it => it.correcting is not none and it.correcting == next.correcting)
  @open = if earlier is some(at) { @waiting.remove(at) } else { next }
}

pub fn Drafts.close(edit self) {
  claim if (old @waiting).is_empty() {
    self == Drafts {}
  } else {
    @waiting + [@open] == old @waiting
  }

  @open = @waiting.pop() else Draft {}
}
