// The part of a finished return in which its credit notes are recorded and checked.
import icons { Icon }
import ./comparison { ComparedRows, ComparedTotals }
import ./note_form { NoteForm }
import ./note_list { NoteList }
import ./status_badge { StatusBadge }
import ../calendar
import ../rules/requests { Request }
import ../rules/settlement

pub view CreditNotes(request: Request) {
  <section class="stack credit-notes">
    <div class="row">
      <h2 id="credit-notes" tabindex="-1">"Credit notes"</h2>
      <StatusBadge status={settlement.status(request, calendar.today)}/>
      <div class="row end">
        <a class="button ghost" href="/returns/{request.number}/query">"Print a query"</a>
        if not note_form.is_open(request) {
          <button on.click={note_form.open(request)}>
            <Icon name={icons.plus}/>"Record a credit note"
          </button>
        }
      </div>
    </div>
    <ComparedTotals request={request}/>
    if note_form.is_open(request) { <NoteForm request={request}/> }

    // Until there's a note, the rows would only repeat the statement.
    if not request.notes.is_empty() {
      <NoteList request={request} can_remove={true}/>
      <ComparedRows request={request}/>
    }
  </section>
}
