// The entry that's open in the form, and those that were interrupted and are waiting for it.
import ./entry { Entry }
import ./rules/goods { Line }

// New packs, or a correction to `correcting`, which is the line as it was when that began.
pub data Draft { typed: Entry = Entry {}, correcting: Line? = none }

pub fn Draft.of(line: Line) -> Draft {
  Draft { typed: Entry.from_goods(line.goods), correcting: line }
}

pub fn Draft.has_changes(self) -> Bool {
  self != if @correcting is some(line) { Draft.of(line) } else { Draft {} }
}

pub data Drafts { open: Draft = Draft {}, waiting: List<Draft> = [] }

pub fn Drafts.begin(edit self, next: Draft) {
  claim @open.correcting == next.correcting

  // Nothing that has been typed is lost.
  claim every it in old @waiting + [old @open] {
    if it.has_changes() { @open == it or @waiting.has(it) }
  }

  if next.correcting is not none and @open.correcting == next.correcting { return }
  if @open.correcting is none and @open.has_changes() { @waiting.push(@open) }
  @open = next
}

pub fn Drafts.close(edit self) {
  claim if (old @waiting).is_empty() {
    self == Drafts {}
  } else {
    @waiting + [@open] == old @waiting
  }

  @open = @waiting.pop() else Draft {}
}
