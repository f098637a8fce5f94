// What has been typed in the form so far, and what's still wrong with it.
import json { Json }
import time { YearMonth }
import ./rules/batches { Batch }
import ./rules/expiry
import ./rules/goods { Goods, History, Seal }
import ./rules/products { Cases, LoosePacks, Quantity }

// The seal and the history have no default, since a guess could put an opened pack back on sale.
pub type Entry {
  pub readonly batch: Text = "",
  pub readonly expiry: Text = "",
  pub cases: Text = "",
  pub loose: Text = "",
  pub seal: Seal? = none,
  pub history: History? = none,
  // What the page last filled in as the expiry, which tells that from one that was typed.
  pub readonly suggested_expiry: Text = "",
  // The batch that it was filled in for. A draft that an earlier version kept doesn't say.
  pub readonly suggested_for: Batch? = none,
}
  // An expiry that the page filled in for one batch never stands beside another.
  claim if not @expiry.is_blank()
      and @expiry == @suggested_expiry
      and @suggested_for is some(owner) {
        @batch == owner.label() or (batches.parse(@batch) else owner) == owner
      }

pub Entry is Json

pub fn Entry.new() -> Entry { Entry {} }

// The same fields, whoever filled them in.
pub fn Entry.as_typed(self) -> Entry { Entry { ..self, suggested_expiry: "", suggested_for: none } }

pub table Field | advice: Str {
  batch         | "Enter one of our product codes and four digits, such as AMX-2417."
  expiry        | "Enter the expiry's month and year, such as 03/2028."
  quantity      | "Enter at least one pack, in whole numbers: up to 99 cases and 999 loose packs."
  seal          | "Choose the state of the seals."
  history       | "Choose how the packs were stored."
}

pub fn Entry.has_typed_expiry(self) -> Bool {
  not @expiry.is_blank() and @expiry != @suggested_expiry
}

pub fn Entry.from_goods(goods: Goods, is_expiry_suggested: Bool = false) -> Entry {
  claim result.seal == goods.seal and result.history == goods.history
  claim result.has_typed_expiry() == not is_expiry_suggested
  claim if is_expiry_suggested { result.suggested_for == goods.batch }

  month = expiry.label(goods.expiry)
  Entry {
    batch: goods.batch.label(),
    expiry: month,
    cases: "{goods.quantity.cases}",
    loose: "{goods.quantity.loose}",
    seal: goods.seal,
    history: goods.history,
    suggested_expiry: if is_expiry_suggested { month } else { "" },
    suggested_for: if is_expiry_suggested { goods.batch } else { none },
  }
}

// `delivered` is the expiry that the batch was delivered with.
pub fn Entry.pick(edit self, chosen: Batch, delivered: YearMonth?) {
  // What a person has said about the packs stays as they said it. Any other expiry is this batch's.
  claim @batch == chosen.label() and @has_typed_expiry() == (old self).has_typed_expiry()
  claim if @has_typed_expiry() {
    @expiry == old @expiry
  } else if delivered is some(month) {
    @expiry == expiry.label(month) and @suggested_for == chosen
  } else {
    @expiry == ""
  }

  claim (@cases, @loose, @seal, @history) == old (@cases, @loose, @seal, @history)

  if not @has_typed_expiry() {
    @expiry = delivered.map(expiry.label) else ""
    (@suggested_expiry, @suggested_for) = (@expiry, chosen)
  }

  @batch = chosen.label()
}

// A half-typed batch isn't yet another one, so retyping the same batch keeps its expiry.
pub fn Entry.enter_batch(edit self, text: Str) {
  spec is_another = batches.parse(text) is some(named) and named != old @suggested_for
  claim @batch == text and @has_typed_expiry() == (old self).has_typed_expiry()
  claim @expiry == if is_another and not @has_typed_expiry() { "" } else { old @expiry }
  claim @suggested_for == old @suggested_for

  if not @has_typed_expiry() and batches.parse(text) is some(typed) and typed != @suggested_for {
    @expiry = ""
  }

  @batch = text
}

pub fn Entry.enter_expiry(edit self, text: Str) {
  claim @expiry == text and @batch == old @batch
  claim @has_typed_expiry() == not text.is_blank()

  (@expiry, @suggested_expiry, @suggested_for) = (text, "", none)
}

pub fn Entry.quantity(self) -> Quantity? {
  cases = try Cases.of(try parse_count(@cases))
  loose = try LoosePacks.of(try parse_count(@loose))
  if cases + loose > 0 { Quantity { cases, loose } } else { none }
}

fn parse_count(typed: Str) -> Int? {
  if typed.is_blank() { 0 } else { typed.trim().to_int() }
}

pub fn Entry.lacks(self, field: Field) -> Bool {
  match field {
    :batch => batches.parse(@batch) is none
    :expiry => expiry.parse(@expiry) is none
    :quantity => @quantity() is none
    :seal => @seal is none
    :history => @history is none
  }
}

pub fn Entry.goods(self) -> Goods? {
  // A pack's condition is never guessed, and an entry that's refused always has a field to blame.
  claim if result is some(entered) { @seal == entered.seal and @history == entered.history }
  claim (result is none) == any field: Field { @lacks(field) }

  Goods {
    batch: try batches.parse(@batch),
    expiry: try expiry.parse(@expiry),
    quantity: try @quantity(),
    seal: try @seal,
    history: try @history,
  }
}

pub fn Entry.quoted(self) -> Text {
  counts = "cases: {@cases} · loose: {@loose}"
  "{@batch} · {@expiry} · {counts} · {@seal?.label else "?"} · {@history?.label else "?"}"
}

expect Entry { cases: " 2 " }.quantity() == Quantity { cases: 2 }
expect Entry { cases: "99", loose: "999" }.quantity() == Quantity { cases: 99, loose: 999 }

test "a quantity has to be whole, in range and more than nothing" {
  (cases, loose) = each(("", ""), ("0", "0"), ("1.5", "1"), ("1", "-1"), ("100", ""), ("1", "1000"))
  expect Entry { cases, loose }.quantity() is none
}

test "a line that's opened for correction reads back as it was" (goods: Goods) {
  // The form only takes this century's years, and at least one pack.
  var entered = copy goods
  entered.expiry.year = 2000 + goods.expiry.year % 100
  if entered.packs() == 0 { entered.quantity.loose = 1 }
  expect Entry.from_goods(entered).goods() == entered
}
