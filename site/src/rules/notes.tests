import json
import ./desk { Desk }
import ./ledger { Ledger, NotRemoved }
import ./portions { total_credit }
import ./requests { Request }
import ./samples { delivered, note_of, sound, today }

// Of its twelve packs, row 0 has the ten that were delivered, and row 1 the two that stayed.
fn desk_with_a_return() -> Desk {
  var desk = Desk(Ledger([delivered(14, 10)], []))
  _ = send(edit desk, 12)
  desk
}

fn send(edit desk: Desk, packs: Int) -> Int {
  desk.add(sound(packs))
  desk.finish(desk.portions(today), "Ada", today) catch _ { panic("some can be sent") }
}

fn first(desk: Desk) -> Request { desk.ledger.requests[0] }

fn record(edit desk: Desk, number: Str, answers: [Answer]) {
  desk.record_note(first(desk), note_of(number, answers))
}

test "a note that's refused says why, and changes nothing" {
  var desk = desk_with_a_return()
  record(edit desk, "É-1", [Answer { row: 0, credited: 3, refused: 2, back: 1 }])
  one = Answer { row: 0, credited: 1 }
  cases: List<(Text, List<Answer>, Refusal)> = [
    (" \u{a0}", [one], :blank_number),
    (" é-1\u{a0}", [one], :number_used),
    ("2", [], :nothing_answered),
    ("2", [Answer { row: 0 }], :nothing_answered),
    ("2", [one, Answer { row: 1, amount: 1 }], :not_sent(1)),
    ("2", [Answer { row: 2, back: 1 }], :not_sent(2)),
    ("2", [Answer { row: 0, credited: 2, refused: 2, back: 1 }], :too_many(0)),
    ("2", [one, Answer { row: 0, back: 4 }], :too_many(0)),
  ]

  before = copy desk
  for (number, answers, why) in cases {
    refusal: Refusal? = {
      record(edit desk, number, answers)
      none
    } catch it {
      it
    }

    expect refusal == why and desk == before
  }

  record(edit desk, "2", [Answer { row: 0, credited: 2, refused: 1, back: 1 }])
  record(edit desk, "3", [Answer { row: 0, amount: 1 }])
  expect first(desk).notes.map(it => it.number) == ["É-1", "2", "3"]
}

test "a note is never put on another return that has come to have the same number" {
  var desk = Desk(Ledger([delivered(14, 10)], []))
  expect send(edit desk, 3) == 1041
  note = note_of("1", [Answer { row: 0, back: 1 }])
  expect desk.record_note(first(desk_with_a_return()), note) fails Refusal.no_return
}

test "only the packs that are back can be returned again, and the first return stays as it was" {
  var desk = desk_with_a_return()
  filed = copy first(desk)
  record(edit desk, "1", [Answer { row: 0, credited: 4, refused: 3, back: 2 }])
  desk.add(sound(5))
  expect total_credit(desk.portions(today)) == 2 * 400
  expect first(desk).as_filed() == filed
}

test "a return that has a note can't be reopened" {
  var desk = desk_with_a_return()
  record(edit desk, "1", [Answer { row: 0, amount: 1 }])
  before = copy desk
  expect desk.reopen(1041, today) == :refused(:has_note) and desk == before
}

test "a note can be removed unless its packs that came back have gone again" {
  var desk = desk_with_a_return()
  (one, two) =
    (note_of("1", [Answer { row: 0, back: 1 }]), note_of("2", [Answer { row: 0, back: 2 }]))
  for note in [one, two] { desk.record_note(first(desk), note) }

  // This leaves the delivery with one pack, and what's in the crate doesn't count.
  later = send(edit desk, 2)
  desk.add(sound(1))
  before = copy desk
  expect desk.remove_note(1041, two) fails NotRemoved.overdraws([_])
  expect desk == before
  desk.remove_note(1041, one)
  expect first(desk).notes == [two] and total_credit(desk.portions(today)) == 0

  expect desk.reopen(later, today) == :allowed
  desk.remove_note(1041, two)
  expect desk.ledger.requests == desk_with_a_return().ledger.requests
  expect desk.reopen(1041, today) == :allowed
}

test "a removal names just the deliveries that would be overdrawn" {
  deliveries = [delivered(1, 2), delivered(2, 2), delivered(3, 2)]
  var desk = Desk(Ledger(deliveries, []))
  _ = send(edit desk, 6)
  record(edit desk, "1", [0, 1, 2].map(row => Answer { row, back: 1 }))
  _ = send(edit desk, 2)
  desk.remove_note(1041, copy first(desk).notes[0]) catch why {
    expect why == :overdraws(deliveries[..2])
  }

  expect first(desk).notes.size == 1
}

test "a note isn't removed in place of the one that was seen, or from another return" {
  var desk = desk_with_a_return()
  record(edit desk, "1", [Answer { row: 0, amount: 2 }])
  expect desk.remove_note(1041, note_of("1", [
    Answer { row: 0, amount: 1 },
  ])) fails NotRemoved.already_gone
  expect desk.remove_note(1042, copy first(desk).notes[0]) fails NotRemoved.already_gone
}

test "a desk that was saved before there were notes is read, and has none" {
  desk = desk_with_a_return()
  text = json.encode(desk).replace(`,"notes":[]`, "")
  expect not text.contains("notes") and json.try_decode<Desk>(text) == desk
}

test "saved notes are read back, unless they break a rule" {
  var desk = desk_with_a_return()
  record(edit desk, "1", [Answer { row: 0, credited: 7, back: 2, amount: 2800 }])
  record(edit desk, "2", [Answer { row: 0, amount: 5 }])
  _ = send(edit desk, 2)
  text = json.encode(desk)
  expect json.try_decode<Desk>(text) == desk

  damaged = each(
    text.replace(`"credited":7`, `"credited":9`),
    text.replace(`"credited":7`, `"credited":-1`),
    text.replace(`"back":2`, `"back":1`),
    text.replace(`"row":0,"credited":0`, `"row":1,"credited":0`),
    text.replace(`"row":0,"credited":0`, `"row":2,"credited":0`),
    text.replace(`"amount":2800`, `"amount":10000000`),
  )
  expect json.try_decode<Desk>(damaged) is none
}
