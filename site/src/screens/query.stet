// A return's notes and what's still owed, without the labels, to print and send to the wholesaler.
import icons { Icon }
import locale
import ./request { NoSuchReturn }
import ../calendar
import ../demo
import ../layout { Layout }
import ../parts/comparison { ComparedRows, ComparedTotals }
import ../parts/note_list { NoteList }
import ../parts/status_badge { StatusBadge }
import ../rules/requests { Request }
import ../rules/settlement
import ../saving
import ../state

view QueryScreen(number: Int) at "/returns/{number}/query" in Layout {
  <title>"Query on R-{number}"</title>
  if state.ledger.request(number) is some(found) {
    <Query request={found}/>
  } else {
    <NoSuchReturn number={number}/>
  }
}

view Query(request: Request) {
  <header>
    <hgroup>
      <h1>"Query on return {request.label()}"</h1>
      <p class="parties">
        "From {demo.pharmacy} to {demo.wholesaler}, {locale.date(calendar.today)}. "
        "The return was finished on {locale.date(request.date)}. "
        <StatusBadge status={settlement.status(request, calendar.today)}/>
      </p>
    </hgroup>
    <div class="row buttons">
      <a class="button ghost" href="/returns/{request.number}">
        <Icon name={icons.arrow_left}/>"Back to the return"
      </a>
      if not saving.standing.is_unsaved {
        <button class="primary" on.click={Window.print()}>
          <Icon name={icons.printer}/>"Print query"
        </button>
      }
    </div>
  </header>
  if saving.standing.is_unsaved {
    <p class="alert warning">"Don't send this until the page can save."</p>
  }
  <ComparedTotals request={request}/>
  <ComparedRows request={request}/>
  <p class="muted"><small>"Back with you means back with the pharmacy."</small></p>
  <section>
    <h2>"Credit notes"</h2>
    if request.notes.is_empty() {
      <p>"None has been recorded."</p>
    } else {
      <NoteList request={request}/>
    }
  </section>
}
