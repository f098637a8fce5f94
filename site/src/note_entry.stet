// What has been typed for a credit note so far, and how it's read.
import time { Date }
import unicode
import ./fillable { Fillable }
import ./rules/notes { Amount, Answer, Note, Refusal }
import ./rules/portions { Portion }
import ./rules/requests { Request }
import ./rules/settlement
import ./words

pub table Field | label: Str {
  credited      | "Credited"
  amount        | "Amount"
  refused       | "Refused"
  back          | "Back with you"
}

pub data RowEntry {
  key row: Size,
  credited: Text = "",
  amount: Fillable = Fillable(),
  refused: Text = "",
  back: Text = "",
}

pub data NoteEntry { number: Text = "", remark: Text = "", rows: List<RowEntry> }

pub type Mistake = unreadable(row: Size, field: Field) | no_amount(row: Size)

pub fn NoteEntry.new(request: Request) -> NoteEntry {
  NoteEntry { rows: request.sent_rows().map(row => RowEntry { row }) }
}

pub fn RowEntry.text(self, field: Field) -> Str {
  match field {
    :credited => @credited
    :amount => @amount.text
    :refused => @refused
    :back => @back
  }
}

pub fn RowEntry.enter(edit self, field: Field, text: Str, portion: Portion) {
  claim @text(field) == text and @row == old @row
  claim if field == :amount { not @amount.is_suggested }

  // Only a person replaces an amount that was typed.
  claim if field != :amount and (old @amount).is_typed() {
    @amount.text == old @amount.text and @amount.is_typed()
  }

  match field {
    :credited => @credited = text
    :amount => @amount = Fillable.typed(text)
    :refused => @refused = text
    :back => @back = text
  }

  if field == :credited { @amount.suggest(suggestion(text, portion) else "") }
}

fn suggestion(credited: Str, portion: Portion) -> Text? {
  packs = try parse_unsigned_count(credited)
  if 0 < packs <= portion.packs { words.amount(packs * portion.credit_per_pack()) } else { none }
}

// How many of a row's packs are left to credit, if it should earn and its counts can be read.
spec fn rest(typed: RowEntry, request: Request) -> Int? {
  if request.portions[typed.row].credit_per_pack() <= 0 { return none }
  unanswered = settlement.packs_of(request, typed.row).unanswered
  max(
    0,
    unanswered - (try parse_unsigned_count(typed.refused)) - (try parse_unsigned_count(typed.back)),
  )
}

// Packs that have been typed as refused or back stay so.
pub fn NoteEntry.credit_the_rest(edit self, request: Request) {
  claim @rows.size == old @rows.size
  claim every at, was in old @rows {
    if was.amount.is_typed() { @rows[at].amount.text == was.amount.text }
  }

  // A row credits just its rest, whatever it had before. With none, the page suggests no money.
  claim every at, was in old @rows {
    match rest(was, request) {
      none => @rows[at] == was
      some(0) => @rows[at].credited == "" and (was.amount.is_typed() or @rows[at].amount.text == "")
      some(packs) => @rows[at].credited == "{packs}"
    }
  }

  claim every at, was in old @rows {
    (@rows[at].refused, @rows[at].back) == (was.refused, was.back)
  }

  for edit it in @rows {
    portion = request.portions[it.row]
    (some(refused), some(back)) =
      (parse_unsigned_count(it.refused), parse_unsigned_count(it.back)) else continue
    unanswered = settlement.packs_of(request, it.row).unanswered
    if portion.credit_per_pack() > 0 {
      packs = if refused < unanswered - back { "{unanswered - refused - back}" } else { "" }
      it.enter(:credited, packs, portion)
    }
  }
}

// Whether the note fits beside the return's others is for the ledger to say, which has the newest.
pub fn NoteEntry.read(self, request: Request, today: Date) -> Note {
  answers = @rows.map(it => it.read(request.portions[it.row]))
  Note {
    number: unicode.trim(@number),
    remark: unicode.trim(@remark),
    date: today,
    answers: answers.filter(it => not it.is_empty()),
  }
}

fn RowEntry.read(self, portion: Portion) -> Answer {
  credited = @count(:credited, portion)
  refused = @count(:refused, portion)
  back = @count(:back, portion)

  // Neither $0.00 nor the expected credit would be a safe guess at what the paper says.
  if credited > 0 and @amount.text.is_blank() { fail Mistake.no_amount(@row) }
  amount = parse_amount(@amount.text) else fail Mistake.unreadable(@row, :amount)
  Answer { row: @row, credited, refused, back, amount }
}

fn RowEntry.count(self, field: Field, portion: Portion) -> Size {
  packs = parse_unsigned_count(@text(field)) else fail Mistake.unreadable(@row, field)
  if packs > portion.packs { fail Refusal.too_many(@row) }
  packs
}

// This takes only digits, so it refuses "+3", which the crate's `parse_signed_count` takes.
fn parse_unsigned_count(typed: Str) -> Int? {
  if typed.is_blank() { 0 } else { typed.trim().parse_digits(10) }
}

// A comma is only read where it marks the thousands, so that 4,20 isn't taken for $420.
fn parse_amount(typed: Str) -> Amount? {
  if typed.is_blank() { return 0 }
  (whole, fraction) = (typed.trim().strip_prefix("$") else typed.trim()).cut('.')
  (thousands, units) = whole.cut(',')
  if units is some(digits) and (digits.size != 3 or thousands.is_empty()) { return none }
  (dollars, cents) = ("{thousands}{units else ""}", fraction else "")
  if cents.size > 2 or dollars.size + cents.size == 0 { return none }
  Amount.of(try "{dollars}{cents.pad_end(2, fill: '0')}".parse_digits(10))
}
