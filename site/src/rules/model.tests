// A slow, plain desk that handles one pack at a time, to compare the real one with. It's written
// from the terms in README.md, and calls neither the rules nor their claims' spec functions.
import json
import sim
import time { Date, YearMonth }
import ./batches { Batch }
import ./box_model
import ./desk { Desk }
import ./goods { Delivery, Goods, History, Seal }
import ./ledger { Ledger }
import ./notes { Answer, Note }
import ./portions { Kind, Portion, total_credit }
import ./products { Product, Quantity }
import ./requests { Request }
import ./samples { delivered, recall_of, today }
import ./settlement

// The day after `today`, aging stock is short-dated, expiring stock has expired, and expired stock
// stops earning.
table Stock | product: Product | case_size: Int | year: Int | month: Int {
  lasting   | :apixaban        | 6              | 2030      | 6
  chilled   | :insulin         | 4              | 2030      | 6
  recalled  | :losartan        | 12             | 2027      | 9
  aging     | :apixaban        | 6              | 2027      | 9
  expiring  | :apixaban        | 6              | 2027      | 3
  expired   | :apixaban        | 6              | 2026      | 12
}

fn Stock.batch(self) -> Batch { Batch { product: @product, serial: 1 } }

fn Stock.expiry(self) -> YearMonth { YearMonth { year: @year, month: @month } }

data Entry { stock: Stock, quantity: Quantity, seal: Seal, history: History }

fn Entry.goods(self) -> Goods {
  Goods {
    batch: @stock.batch(),
    expiry: @stock.expiry(),
    quantity: @quantity,
    seal: @seal,
    history: @history,
  }
}

// A pack that was delivered, and what's decided about one in the crate.
data Pack { stock: Stock, invoice: Int, date: Date, paid: Int }

data Decision {
  matched: Pack?,
  kind: Kind,
  credit: Int,
  row: Int = 0,
  fate: Fate = :unanswered,
  answered_by: Text = "",
}

type Fate = unanswered | credited | refused | back

data Return {
  number: Int,
  date: Date,
  entries: List<Entry>,
  decisions: List<Decision>,
  boxes: List<List<Kind>>,
  notes: List<Note> = [],
}

data Model {
  date: Date = today,
  unreturned: List<Pack> = [],
  crate: List<Entry> = [],
  is_ticked: Bool = false,
  returns: List<Return> = [],
  next_number: Int = 1041,
  has_had_packs_back: Bool = false,
}

// The table of terms, a row to a line: where a pack goes, and the percent that it earns.
fn terms(entry: Entry, days_held: Int, date: Date) -> (Kind, Int) {
  last_day = entry.stock.expiry().last_day()
  sixth_month = date.year_month().plus_months(6) else panic("that's a month")
  is_chilled = entry.stock == :chilled

  if entry.stock == :recalled { return (:recall, 100) }
  if entry.seal != :intact { return (:disposal, 0) }
  if time.days_between(last_day, date) > 90 { return (:disposal, 0) }
  if date > last_day { return (:disposal, 50) }
  if entry.history != proper_history(entry.stock) { return (:disposal, 0) }
  if last_day < sixth_month.last_day() { return (:stays, 0) }
  if is_chilled and days_held <= 5 { return (:cold, 100) }
  if not is_chilled and days_held <= 14 { return (:restock, 100) }
  if not is_chilled and days_held <= 60 { return (:restock, 85) }
  (:stays, 0)
}

fn proper_history(stock: Stock) -> History {
  if stock == :chilled { :fridge } else { :room }
}

// Matches one of the entry's packs, and takes its match out of `unreturned`.
fn decide(edit unreturned: List<Pack>, entry: Entry, date: Date) -> Decision {
  (best_kind, _) = terms(entry, 0, date)
  is_resalable = best_kind is :restock | :cold
  unreturned.sort_by(pack => {
    age = time.days_between(pack.date, date)
    (if is_resalable { age } else { -age }, pack.invoice)
  })

  for at in 0..unreturned.size {
    (kind, percent) = terms(entry, time.days_between(unreturned[at].date, date), date)
    if unreturned[at].stock == entry.stock and kind != :stays {
      pack = unreturned.remove(at)
      return Decision { matched: pack, kind, credit: (pack.paid * percent + 50) / 100 }
    }
  }

  Decision { matched: none, kind: if is_resalable { :stays } else { best_kind }, credit: 0 }
}

fn Model.decisions(self) -> List<Decision> {
  earning = @crate.filter(entry => terms(entry, 0, @date).1 > 0)
  others = @crate.filter(entry => terms(entry, 0, @date).1 == 0)
  var unreturned = copy @unreturned, found = List<Decision>()
  for entry in earning + others {
    for nth in 0..entry.quantity.cases * entry.stock.case_size + entry.quantity.loose {
      var next = decide(edit unreturned, entry, @date)

      // The statement has a row for each entry and delivery.
      if found.last() is some(last) {
        next.row = if nth > 0 and last.matched == next.matched { last.row } else { last.row + 1 }
      }

      found.push(next)
    }
  }

  found
}

fn Model.finish(edit self) -> Int? {
  decisions = @decisions()
  if decisions.all(it => it.kind == :stays) { return none }
  for pack in decisions.filter_map(it => it.matched) {
    _ = @unreturned.remove(@unreturned.find(pack) else panic("it was matched"))
  }

  boxes = box_model.boxes(decisions.map(it => it.kind), @is_ticked)
  @returns.push(Return { number: @next_number, date: @date, entries: @crate, decisions, boxes })
  @crate.clear()
  @is_ticked = false
  @next_number += 1
  @next_number - 1
}

fn Model.reopen(edit self, number: Int) -> Bool {
  at = @returns.find_where(it => it.number == number and it.date == @date) else return false
  if not @returns[at].notes.is_empty() { return false }
  batches = @returns[at].entries.map(entry => entry.stock.batch())
  for later in @returns[at + 1..] {
    if later.entries.any(entry => batches.has(entry.stock.batch())) { return false }
  }

  reopened = @returns.remove(at)
  @crate.extend(reopened.entries)
  @is_ticked = false
  @unreturned.append(reopened.decisions.filter_map(it => it.matched))
  true
}

// Marks one pack at a time. If this returns false, the model is to be thrown away.
fn Model.record(edit self, at: Int, note: Note) -> Bool {
  edit sent = @returns[at]
  plain = note.number.trim().lower_ascii()
  if plain == "" or sent.notes.any(it => it.number.trim().lower_ascii() == plain) { return false }
  var says_something = false
  for answer in note.answers {
    if not sent.decisions.any(it => it.row == answer.row and it.kind != :stays) { return false }
    fates = List.filled(answer.credited, Fate.credited)
      + List.filled(answer.refused, Fate.refused)
      + List.filled(answer.back, Fate.back)
    if answer.amount > 0 or not fates.is_empty() { says_something = true }
    for fate in fates {
      pack = sent.decisions.find_where(it => it.row == answer.row and it.fate == :unanswered)
        else return false
      sent.decisions[pack].fate = fate
      sent.decisions[pack].answered_by = note.number
      if fate == :back and sent.decisions[pack].matched is some(matched) {
        @unreturned.push(matched)
        @has_had_packs_back = true
      }
    }
  }

  sent.notes.push(note)
  says_something
}

// The same goes for this.
fn Model.remove_note(edit self, at: Int, nth: Int) -> Bool {
  edit sent = @returns[at]
  note = sent.notes.remove(nth)
  for edit it in sent.decisions {
    if it.answered_by != note.number { continue }
    if it.fate == :back and it.matched is some(matched) {
      _ = @unreturned.remove(@unreturned.find(matched) else return false)
    }

    it.fate = :unanswered
    it.answered_by = ""
  }

  true
}

fn Return.expected_of(self, fate: Fate) -> Int {
  @decisions.filter(it => it.fate == fate).sum(it => it.credit)
}

fn agree_on_notes(request: Request, sent: Return, date: Date) {
  answers = sent.notes.flat_map(note => note.answers)
  var gaps = Map<Int, Int>()
  for it in answers { gaps.get_or_insert(it.row, 0) += it.amount }
  for it in sent.decisions.filter(it => it.fate == :credited) {
    gaps.get_or_insert(it.row, 0) -= it.credit
  }

  tally = settlement.of(request)
  expect request.notes == sent.notes and tally.credited == answers.sum(it => it.amount)
  expect [tally.awaited, tally.refused, tally.back]
    == [sent.expected_of(:unanswered), sent.expected_of(:refused), sent.expected_of(:back)]
  expect tally.short == -gaps.values().filter(gap => gap < 0).sum()
  expect tally.over == gaps.values().filter(gap => gap > 0).sum()

  is_waiting = sent.decisions.any(it => it.fate == :unanswered and it.credit > 0)
  expect settlement.status(request, date)
    == if is_waiting {
      if time.days_between(sent.date, date) > 30 { :overdue } else { :awaiting }
    } else {
      if gaps.any((_, gap) => gap < 0) { :short } else { :settled }
    }
}

// Each pack's invoice, kind and credit are the same in both.
fn agree(portions: [Portion], decisions: [Decision]) {
  actual = portions.flat_map(
    it => List.filled(it.packs, (it.source?.delivery.invoice, it.kind(), it.credit() / it.packs))
  )
  expect actual == decisions.map(it => (it.matched?.invoice, it.kind, it.credit))
  expect total_credit(portions) == decisions.sum(it => it.credit)
}

fn compare(real: Desk, model: Model) {
  expect real.crate.map(line => line.goods) == model.crate.map(entry => entry.goods())
  agree(real.portions(model.date), model.decisions())
  expect model.crate.is_empty() or real.uses_fewer_boxes == model.is_ticked
  expect real.ledger.requests.map(it => it.number) == model.returns.map(it => it.number)
  for at, request in real.ledger.requests {
    agree(request.portions, model.returns[at].decisions)
    expect box_model.kinds_in(request.cartons()) == model.returns[at].boxes
    agree_on_notes(request, model.returns[at], model.date)
  }

  books = real.ledger.books(model.date)
  for delivery in real.ledger.deliveries {
    expect books.packs_left(delivery, [])
      == model.unreturned.count(it => it.invoice == delivery.invoice)
  }
}

// Each return is just what it would be if those that were reopened had never been made. Its reasons
// are worked out from its portions, so they're right too.
fn check_returns_afresh(ledger: Ledger) {
  var afresh = Ledger(ledger.deliveries, ledger.recalls)
  for it in ledger.requests { _ = afresh.file(it.lines, it.signed_by, it.date, false) }

  expect afresh.requests.map(it => it.portions) == ledger.requests.map(it => it.portions)
}

fn any_quantity() -> Quantity {
  Quantity { cases: sim.one_of([0, 0, 0, 1]), loose: 1 + Sim.below(5) }
}

// Most entries are sound, since the windows only matter for those.
fn any_entry(stocks: [Stock]) -> Entry {
  stock = sim.one_of(stocks)
  Entry {
    stock,
    quantity: any_quantity(),
    seal: if Sim.below(2) == 0 { :intact } else { sim.one_of(Seal.all) },
    history: if Sim.below(3) < 2 { proper_history(stock) } else { sim.one_of(History.all) },
  }
}

// Most of its rows exist, and most of its counts fit.
fn any_note(sent: Return, date: Date) -> Note {
  var answers = List<Answer>()
  for _ in 0..sim.one_of([0, 1, 1, 1, 2, 3]) {
    row = sim.one_of(sent.decisions).row + if Sim.below(10) == 0 { 1 } else { 0 }
    unanswered = sent.decisions.count(it => it.row == row and it.fate == :unanswered)
    credited = sim.one_of([0, 0, 0, 1, unanswered])
    refused = sim.one_of([0, 0, 0, 1])
    back = sim.one_of([0, 1, max(0, unanswered - credited - refused)])
    answers.push(Answer { row, credited, refused, back, amount: sim.one_of([0, Sim.below(3000)]) })
  }

  Note { number: sim.one_of(["a", " A ", "b", "c", "d", "e", "f", " "]), date, answers }
}

type Step = add | correct | remove | finish | reopen | wait | record_note | remove_note

const steps: List<Step> = [
  :add, :add, :add, :add, :add, :correct, :remove, :finish, :finish, :reopen, :reopen, :wait,
]

const steps_with_notes: List<Step> = [
  :add, :add, :add, :finish, :finish, :reopen, :wait, :record_note, :record_note, :record_note,
  :remove_note,
]

fn take_a_step(edit real: Desk, edit model: Model, stocks: [Stock], step: Step) {
  match step {
    :add => {
      entry = any_entry(stocks)
      real.add(entry.goods())
      model.crate.push(entry)
    }
    :correct | :remove if model.crate.is_empty() => {}
    :correct => {
      at = Sim.below(model.crate.size)
      model.crate[at] = any_entry(stocks)
      expect real.correct(copy real.crate[at], model.crate[at].goods())
    }
    :remove => {
      at = Sim.below(model.crate.size)
      expect real.remove(real.crate[at].id)?.goods == model.crate.remove(at).goods()
      if model.crate.is_empty() { model.is_ticked = false }
    }
    :finish => {
      number = some(
        real.finish(
          real.portions(model.date),
          "Ada",
          model.date,
          shown_in_fewer_boxes: real.uses_fewer_boxes,
        )
      ) catch :nothing_to_send {
        none
      }

      expect number == model.finish()
    }
    :reopen => {
      number = model.next_number - Sim.below(4)
      expect (real.reopen(number, model.date) == :allowed) == model.reopen(number)

      // A return that was matched to packs that had come back can't be decided without the note.
      if not model.has_had_packs_back { check_returns_afresh(real.ledger) }
    }
    :record_note | :remove_note if model.returns.is_empty() => {}
    :record_note => {
      at = Sim.below(model.returns.size)
      note = any_note(model.returns[at], model.date)
      var tried = copy model
      is_recorded = {
        real.record_note(copy real.ledger.requests[at], note)
        true
      } catch _ {
        false
      }

      expect is_recorded == tried.record(at, note)
      if is_recorded { model = tried }
    }
    :remove_note => {
      at = Sim.below(model.returns.size)
      sent = copy model.returns[at]
      if sent.notes.is_empty() { return }
      nth = Sim.below(sent.notes.size)
      var tried = copy model
      is_removed = {
        real.remove_note(sent.number, sent.notes[nth])
        true
      } catch :overdraws(_) {
        false
      }

      expect is_removed == tried.remove_note(at, nth)
      if is_removed { model = tried }
    }
    :wait =>
      model.date = model.date.plus_days(sim.one_of([1, 1, 9, 45])) else panic("that's a date")
  }
}

// With just two kinds of stock in a run, lines often compete for a delivery.
fn run_session(first: Stock, second: Stock, choices: [Step], length: Int) {
  var deliveries = List<Delivery>(), model = Model {}
  for invoice in [4, 1, 6, 3, 2, 5] {
    stock = sim.one_of([first, second])
    age = sim.one_of([0, 5, 6, 14, 15, 60, 61, 300])
    (quantity, paid) = (any_quantity(), u32(Sim.below(1000)))
    delivery = Delivery {
      ..delivered(age, 0),
      invoice,
      batch: stock.batch(),
      expiry: stock.expiry(),
      quantity,
      paid,
    }

    model.unreturned.grow_by(quantity.cases * stock.case_size + quantity.loose, Pack {
      stock,
      invoice,
      date: delivery.date,
      paid,
    })

    deliveries.push(delivery)
  }

  var real = Desk(Ledger(deliveries, [recall_of(Stock.recalled.batch())]))
  for _ in 0..length {
    if Sim.below(3) == 0 {
      is_wanted = Sim.below(4) > 0
      real.use_fewer_boxes(is_wanted)
      model.is_ticked = is_wanted and not model.crate.is_empty()
    }

    take_a_step(edit real, edit model, [first, second], sim.one_of(choices))
    compare(real, model)
  }

  expect json.try_decode<Desk>(json.encode(real)) == real
}

test "the desk agrees with one that counts a pack at a time" (first: Stock, second: Stock) {
  set_time_limit(120s)
  run_session(first, second, steps, 25)
}

test "it also agrees as notes are recorded and removed" (first: Stock, second: Stock) {
  set_time_limit(120s)
  run_session(first, second, steps_with_notes, 40)
}
