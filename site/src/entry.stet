// What has been typed in the form so far, and what's still wrong with it.
import json { Json }
import time { YearMonth }
import ./fillable { Fillable }
import ./rules/batches { Batch }
import ./rules/expiry
import ./rules/goods { Goods, History, Seal }
import ./rules/products { Cases, LoosePacks, Quantity }

// The seal and the history have no default, since a guess could put an opened pack back on sale.
pub type Entry {
  pub readonly batch: Text = "",
  pub readonly expiry: Fillable = Fillable(),
  pub cases: Text = "",
  pub loose: Text = "",
  pub seal: Seal? = none,
  pub history: History? = none,
  // The batch that the expiry was filled in for. A draft that an earlier version kept may not say.
  pub readonly suggested_for: Batch? = none,
}
  // An expiry that the page filled in for one batch never stands beside another.
  claim if @expiry.is_suggested and @suggested_for is some(owner) {
    @batch == owner.label() or (batches.parse(@batch) else owner) == owner
  }

pub fn Entry.new() -> Entry { Entry {} }

pub table Field | advice: Str {
  batch         | "Enter one of our product codes and four digits, such as AMX-2417."
  expiry        | "Enter the expiry's month and year, such as 03/2028."
  quantity      | "Enter at least one pack, in whole numbers: up to 99 cases and 999 loose packs."
  seal          | "Choose the state of the seals."
  history       | "Choose how the packs were stored."
}

pub fn Entry.from_goods(goods: Goods) -> Entry {
  claim result.seal == goods.seal and result.history == goods.history
  claim result.expiry.is_typed()

  Entry {
    batch: goods.batch.label(),
    expiry: Fillable.typed(expiry.label(goods.expiry)),
    cases: "{goods.quantity.cases}",
    loose: "{goods.quantity.loose}",
    seal: goods.seal,
    history: goods.history,
  }
}

// `delivered` is the expiry that the batch was delivered with.
pub fn Entry.pick(edit self, chosen: Batch, delivered: YearMonth?) {
  // What a person has said about the packs stays as they said it. Any other expiry is this batch's.
  claim @batch == chosen.label() and @expiry.is_typed() == (old @expiry).is_typed()
  claim if @expiry.is_typed() {
    @expiry.text == old @expiry.text
  } else if delivered is some(month) {
    @expiry.text == expiry.label(month) and @suggested_for == chosen
  } else {
    @expiry.text == ""
  }

  claim (@cases, @loose, @seal, @history) == old (@cases, @loose, @seal, @history)

  @expiry.suggest(delivered.map(expiry.label) else "")
  if not @expiry.is_typed() { @suggested_for = chosen }
  @batch = chosen.label()
}

// A half-typed batch isn't yet another one, so retyping the same batch keeps its expiry.
pub fn Entry.enter_batch(edit self, text: Str) {
  spec is_another = batches.parse(text) is some(named) and named != old @suggested_for
  claim @batch == text and @expiry.is_typed() == (old @expiry).is_typed()
  claim @expiry.text == if is_another and not @expiry.is_typed() { "" } else { old @expiry.text }
  claim @suggested_for == old @suggested_for

  if batches.parse(text) is some(typed) and typed != @suggested_for { @expiry.suggest("") }
  @batch = text
}

pub fn Entry.enter_expiry(edit self, text: Str) {
  claim @expiry.text == text and @batch == old @batch
  claim @expiry.is_typed() == not text.is_blank()
  claim (@cases, @loose, @seal, @history) == old (@cases, @loose, @seal, @history)

  (@expiry, @suggested_for) = (Fillable.typed(text), none)
}

// It makes no difference who filled in the expiry.
pub fn Entry.reads_the_same(self, other: Entry) -> Bool {
  @batch == other.batch
    and @expiry.text == other.expiry.text
    and @cases == other.cases
    and @loose == other.loose
    and @seal == other.seal
    and @history == other.history
}

pub fn Entry.quantity(self) -> Quantity? {
  cases = try Cases.of(try parse_signed_count(@cases))
  loose = try LoosePacks.of(try parse_signed_count(@loose))
  if cases + loose > 0 { Quantity { cases, loose } } else { none }
}

// This takes "+3", which a note's `parse_unsigned_count` refuses. The caller refuses what's
// negative.
fn parse_signed_count(typed: Str) -> Int? {
  if typed.is_blank() { 0 } else { typed.trim().to_int() }
}

pub fn Entry.lacks(self, field: Field) -> Bool {
  match field {
    :batch => batches.parse(@batch) is none
    :expiry => expiry.parse(@expiry.text) is none
    :quantity => @quantity() is none
    :seal => @seal is none
    :history => @history is none
  }
}

pub fn Entry.goods(self) -> Goods? {
  // A pack's condition is never guessed, and an entry that's refused always has a field to blame.
  claim if result is some(entered) { @seal == entered.seal and @history == entered.history }
  claim (result is none) == any field: Field { @lacks(field) }

  Goods {
    batch: try batches.parse(@batch),
    expiry: try expiry.parse(@expiry.text),
    quantity: try @quantity(),
    seal: try @seal,
    history: try @history,
  }
}

pub fn Entry.quoted(self) -> Text {
  counts = "cases: {@cases} · loose: {@loose}"
  "{@batch} · {@expiry.text} · {counts} · {@seal?.label else "?"} · {@history?.label else "?"}"
}

// An entry as the browser keeps it. The expiry is the page's if it's the same as
// `suggested_expiry`.
pub data KeptEntry {
  batch: Text = "",
  expiry: Text = "",
  cases: Text = "",
  loose: Text = "",
  seal: Seal? = none,
  history: History? = none,
  suggested_expiry: Text = "",
  suggested_for: Batch? = none,
}

pub KeptEntry is Json

pub Entry is StandIn {
  fn stand_in(self) -> KeptEntry {
    KeptEntry {
      batch: @batch,
      expiry: @expiry.text,
      cases: @cases,
      loose: @loose,
      seal: @seal,
      history: @history,
      suggested_expiry: if @expiry.is_suggested { @expiry.text } else { "" },
      suggested_for: @suggested_for,
    }
  }

  fn from_stand_in(take kept: KeptEntry) -> Entry? {
    claim if result is some(entry) {
      entry.expiry.text == kept.expiry
        and entry.expiry.is_typed()
          == (not kept.expiry.is_blank() and kept.expiry != kept.suggested_expiry)
    }

    KeptEntry { batch, cases, loose, seal, history, suggested_for, .. } = kept
    var month = Fillable()
    if kept.expiry == kept.suggested_expiry {
      month.suggest(kept.expiry)
    } else {
      month = Fillable.typed(kept.expiry)
    }

    if month.is_suggested
        and suggested_for is some(owner)
        and (batches.parse(batch) else owner) != owner {
      return none
    }

    Entry { batch, expiry: month, cases, loose, seal, history, suggested_for }
  }
}

expect Entry { cases: " 2 " }.quantity() == Quantity { cases: 2 }
expect Entry { cases: "99", loose: "999" }.quantity() == Quantity { cases: 99, loose: 999 }

test "a quantity has to be whole, in range and more than nothing" {
  (cases, loose) = each(("", ""), ("0", "0"), ("1.5", "1"), ("1", "-1"), ("100", ""), ("1", "1000"))
  expect Entry { cases, loose }.quantity() is none
}

test "a line that's opened for correction reads back as it was" (goods: Goods) {
  // The form only takes this century's years, and at least one pack.
  var entered = copy goods
  entered.expiry.year = 2000 + goods.expiry.year % 100
  if entered.packs() == 0 { entered.quantity.loose = 1 }
  expect Entry.from_goods(entered).goods() == entered
}

test "an entry that's kept reads back as it was" (entry: Entry) {
  expect json.try_decode<Entry>(json.encode(entry)) == entry
}

test "an entry is kept in the layout that it always had, and isn't read with a stale expiry" {
  var entry = Entry { loose: "7" }
  entry.pick(Batch { product: :metformin, serial: 6602 }, YearMonth { year: 2028, month: 7 })
  text = json.encode(entry)
  expect text
    == `{"batch":"MET-6602","expiry":"07/2028","cases":"","loose":"7",`
      + `"suggested_expiry":"07/2028","suggested_for":{"product":"metformin","serial":6602}}`
  expect json.try_decode<Entry>(text) == entry
  expect json.try_decode<Entry>(text.replace("MET-6602", "MET-6348")) is none
}
