import ./batches { Batch }
import ./goods { Seal }
import ./portions { total_credit }
import ./samples { days_ago, delivered, sound, today }

fn desk_with(packs: Int) -> Desk {
  var desk = Desk(Ledger([delivered(14, 10)], []))
  desk.add(sound(packs))
  desk
}

fn sign(edit desk: Desk) -> Int { desk.finish(desk.portions(today), "Ada", today) }

fn of_batch(serial: u8, packs: Int = 1) -> Goods {
  Goods { ..sound(packs), batch: Batch { ..sound().batch, serial } }
}

test "a finished return counts against the next one" {
  var desk = desk_with(7)
  expect sign(edit desk) == 1041
  desk.add(sound(7))
  expect total_credit(desk.portions(today)) == 3 * 400
}

test "a return can't be finished twice, unsigned, or at yesterday's credit" {
  var desk = desk_with(7)
  shown = desk.portions(today)
  expect desk.finish(shown, " ", today) fails Refusal.unsigned
  expect desk.finish(shown, "Ada", days_ago(-1)) fails Refusal.out_of_date
  expect desk.finish(shown, "Ada", today) == 1041
  expect desk.finish(shown, "Ada", today) fails Refusal.out_of_date
  expect sign(edit desk) fails Refusal.nothing_to_send
}

test "reopening frees the packs, only once and only on the same day" {
  var desk = desk_with(7)
  number = sign(edit desk)
  expect desk.reopen(number, days_ago(-1)) == :refused(:too_old)
  expect desk.reopen(number, today) == :allowed
  expect desk.reopen(number, today) == :refused(:no_return)
  expect total_credit(desk.portions(today)) == 7 * 400
  expect sign(edit desk) == number + 1
}

test "reopening one of the day's returns leaves the others as they were" {
  serials: List<u8> = [1, 2, 3]
  deliveries = serials.map(it => Delivery { ..delivered(it, 10), batch: of_batch(it).batch })
  var desk = Desk(Ledger(deliveries, []))
  for serial in serials {
    desk.add(of_batch(serial, packs: serial))
    _ = sign(edit desk)
  }

  var others = copy desk.ledger.requests
  reopened = others.remove(each(0..3))
  expect desk.reopen(reopened.number, today) == :allowed
  expect desk.ledger.requests == others
}

test "the latest return with a batch in common has to be reopened first, even if its packs stayed" {
  var desk = desk_with(1)

  // Batches 1 to 3 were never delivered, so their packs stay unless they're opened.
  desk.add(of_batch(1))
  first = sign(edit desk)
  for goods in [sound(), of_batch(1), of_batch(2)] {
    desk.add(goods)
    desk.add(Goods { ..of_batch(3), seal: :opened })
    _ = sign(edit desk)
  }

  before = copy desk
  expect desk.reopen(first, today) == :refused(:waits_for(1043)) and desk == before
  expect desk.ledger.requests.map(it => desk.ledger.reopening(it, today)) == [
    :refused(:waits_for(1043)), :refused(:waits_for(1044)), :refused(:waits_for(1044)), :allowed,
  ]
}

test "a return that an earlier version left wrongly matched can still be read" {
  var desk = desk_with(10)
  _ = sign(edit desk)
  desk.add(Goods { ..sound(), seal: :opened })
  _ = sign(edit desk)

  // This cuts out the first return, which had taken the whole delivery.
  text = json.encode(desk)
  (first, second) = (`{"number":1041`, `{"number":1042`)
  rest = text.cut_text(second).1 else panic("it was filed")
  read = json.decode<Desk>("{text.cut_text(first).0}{second}{rest}")
  expect read.ledger.requests == desk.ledger.requests[1..]
}

test "reopening puts a return's goods after what's already in the crate" {
  // Two of these twelve stay at the pharmacy, and they come back to the crate too.
  var desk = desk_with(12)
  opened = Goods { ..sound(2), seal: :opened }
  desk.add(opened)
  number = sign(edit desk)
  desk.add(sound(1))
  expect desk.reopen(number, today) == :allowed
  expect desk.crate.map(line => line.goods) == [sound(1), sound(12), opened]
}

test "a saved desk is read back, unless it breaks a rule" {
  var desk = desk_with(7)
  _ = sign(edit desk)
  desk.add(sound(3))
  _ = sign(edit desk)
  desk.add(sound(1))
  desk.add(sound(2))
  text = json.encode(desk)
  expect json.try_decode<Desk>(text) == desk

  // Each of these breaks just one of the claims on Desk and Ledger.
  damaged = each(
    text.replace(`"loose":3`, `"loose":4`).replace(`"packs":3`, `"packs":4`),
    text.replace(`"paid":400},"percent"`, `"paid":999},"percent"`),
    text.replace(`"percent":100`, `"percent":85`),
    text.replace(`"seal":"intact"`, `"seal":"opened"`),
    text.replace(`"packs":7`, `"packs":6`),
    text.replace(`"number":1042`, `"number":1041`),
    text.replace(`"next_number":1043`, `"next_number":1042`),
    text.replace(`"id":4`, `"id":3`),
    text.replace(`"next_id":5`, `"next_id":4`),
  )
  expect json.try_decode<Desk>(damaged) is none
}

type Few = Int where 0 <= it <= 6
type Step = add(Few, Seal) | remove(Few) | finish | reopen(Few)

test "whatever is done, a delivery never pays back more than it cost" (steps: List<Step>) {
  var desk = desk_with(7)
  for step in steps {
    match step {
      :add(packs, seal) => desk.add(Goods { ..sound(packs), seal })
      :remove(id) => _ = desk.remove(id)
      :finish => _ = sign(edit desk) catch :nothing_to_send { 0 }
      :reopen(offset) => _ = desk.reopen(1041 + offset, today)
    }

    expect desk.ledger.requests.sum(request => total_credit(request.portions)) <= 10 * 400
  }
}

test "a crate keeps its fewer boxes until it's finished, emptied or has a return reopened into it" {
  var desk = desk_with(1)
  earlier = sign(edit desk)
  desk.add(sound(1))
  desk.use_fewer_boxes(true)
  desk.add(sound(2))
  expect desk.correct(copy desk.crate[1], sound(3))
  _ = desk.remove(desk.crate[0].id)
  expect desk.reopen(earlier, days_ago(-1)) == :refused(:too_old)
  expect desk.uses_fewer_boxes

  match each("finish", "remove", "reopen", "start over") {
    "finish" => _ = sign(edit desk)
    "remove" => _ = desk.remove(desk.crate[0].id)
    "reopen" => _ = desk.reopen(earlier, today)
    else => desk.start_over([], [])
  }

  desk.add(sound(1))
  expect not desk.uses_fewer_boxes
}

test "asking for fewer boxes for an empty crate doesn't carry over to the next" {
  var desk = Desk(Ledger([], []))
  desk.use_fewer_boxes(true)
  desk.add(sound(1))
  expect not desk.uses_fewer_boxes
}

test "a desk that was saved before boxes could be joined is read, and keeps its boxes" {
  var desk = Desk(Ledger([], [samples.recall_of(sound().batch)]))
  desk.add(sound(10))
  desk.add(Goods { ..of_batch(1, packs: 7), seal: :opened })
  _ = sign(edit desk)
  desk.add(sound(1))
  text = json.encode(desk).replace(`,"uses_fewer_boxes":false`, "")
  read = json.decode<Desk>(text)
  expect not text.contains("fewer") and read == desk
  expect read.ledger.requests[0].cartons().map(it => it.packs) == [10, 7]
}
