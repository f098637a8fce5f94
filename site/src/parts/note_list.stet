// A return's credit notes, each with what it said of each row.
import icons { Icon }
import locale
import widgets/dialog
import widgets/toasts
import ../rules/ledger { NotRemoved }
import ../rules/notes { Answer, Note }
import ../rules/requests { Request }
import ../state
import ../words

pub view NoteList(request: Request, can_remove: Bool = false) {
  <ol class="notes" aria-label="Notes recorded">
    for i, note in request.notes key i {
      <li class="note">
        <div class="row">
          <h3>{note.number}</h3>
          <small class="muted recorded">{locale.date(note.date)}</small>
          <b class="number end note-total">{words.money(note.answers.sum(it => it.amount))}</b>
          if can_remove {
            <button
              class="ghost icon"
              aria-label="Remove note {note.number}"
              on.click={ask_to_remove(request.number, note)}
            >
              <Icon name={icons.trash_2}/>
            </button>
          }
        </div>
        if not note.remark.is_empty() { <p class="remark">{note.remark}</p> }
        for j, answer in note.answers key j {
          portion = request.portions[answer.row]
          <p class="said">
            <span class="muted">
              "{portion.line.goods.batch.label()}, {words.origin(portion)}: "
            </span>
            {said(answer)}
          </p>
        }
      </li>
    }
  </ol>
}

// Such as "7 credited for $335.16, 2 back with you".
fn said(answer: Answer) -> Text {
  var parts = List<Text>()
  if answer.credited > 0 {
    parts.push("{answer.credited} credited for {words.money(answer.amount)}")
  } else if answer.amount > 0 {
    parts.push("{words.money(answer.amount)} top-up")
  }

  if answer.refused > 0 { parts.push("{answer.refused} refused") }
  if answer.back > 0 { parts.push("{answer.back} back with you") }
  parts.join(", ")
}

action ask_to_remove(number: Int, seen: Note) {
  skip if running

  detail = "Its amounts come off this return, and its packs are unanswered again."
  if not await dialog.confirm(
    "Remove note {seen.number}?",
    detail: detail,
    accept: "Remove it",
    is_destructive: true,
  ) {
    return
  }

  state.remove_note(number, seen) catch why {
    return toasts.show("{seen.number} {why_kept(why)}", kind: :warning, duration: 15s)
  }

  Window.focus("credit-notes")
}

fn why_kept(why: NotRemoved) -> Text {
  :overdraws(deliveries) = why else return "has already been removed."
  invoices = deliveries.map(it => words.invoice(it)).join(" and ")
  "can't be removed, since finished returns would then count more packs against {invoices} than were delivered."
}
