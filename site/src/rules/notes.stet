// The wholesaler's credit notes, which answer for the packs of a finished return.
import time { Date }
import unicode
import ./portions { Portion }
import ./promises { answered, is_sent }

// What the paper says, in cents.
pub type Amount = Int where 0 <= it <= 9_999_999

// What a note says of one row of the statement. `row` is a position in the return's portions.
pub data Answer {
  row: Size,
  credited: Size = 0,
  refused: Size = 0,
  back: Size = 0,
  amount: Amount = 0,
}

pub fn Answer.packs(self) -> Int { @credited + @refused + @back }

pub fn Answer.is_empty(self) -> Bool { @packs() == 0 and @amount == 0 }

pub data Note { key number: Text, remark: Text = "", date: Date, answers: List<Answer> }

pub type Refusal =
  | no_return
  | blank_number
  | number_used
  | nothing_answered
  | not_sent(row: Size)
  | too_many(row: Size)

pub fn packs_answered(notes: [Note], row: Int) -> Int {
  claim result == answered(notes, row)

  notes.sum(note => note.answers.sum(it => if it.row == row { it.packs() } else { 0 }))
}

pub spec fn Note.can_follow(self, earlier: [Note], portions: [Portion]) -> Bool {
  has_new_number = every it in earlier { unicode.name_key(it.number) != unicode.name_key(@number) }
  says_something = any it in @answers { it.credited + it.refused + it.back > 0 or it.amount > 0 }
  fits = every it in @answers {
    is_sent(portions, it.row) and answered(earlier + [self], it.row) <= portions[it.row].packs
  }

  not unicode.trim(@number).is_empty() and has_new_number and says_something and fits
}

// Fails with the first reason why the note can't join a return's earlier ones.
pub fn Note.check(self, earlier: [Note], portions: [Portion]) {
  claim succeeds == @can_follow(earlier, portions)

  if unicode.trim(@number).is_empty() { fail Refusal.blank_number }
  key = unicode.name_key(@number)
  if earlier.any(it => unicode.name_key(it.number) == key) { fail Refusal.number_used }
  if @answers.all(it => it.is_empty()) { fail Refusal.nothing_answered }
  all_notes = earlier + [self]
  for answer in @answers {
    row = answer.row
    if row >= portions.size or portions[row].kind() == :stays { fail Refusal.not_sent(row) }
    if packs_answered(all_notes, row) > portions[row].packs { fail Refusal.too_many(row) }
  }
}
