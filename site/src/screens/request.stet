// One finished return, with its labels and its credit.
import icons { Icon }
import locale
import router
import widgets/dialog
import widgets/toasts
import ../calendar
import ../explain
import ../layout { Layout }
import ../parts/boxes { Boxes }
import ../parts/credit_notes { CreditNotes }
import ../parts/statement { Statement, Totals }
import ../rules/ledger { NotReopened }
import ../rules/portions { total_credit }
import ../rules/requests { Request }
import ../saving
import ../state
import ../words

view RequestScreen(number: Int) at "/returns/{number}" in Layout {
  <title>"Return R-{number}"</title>
  if state.ledger.request(number) is some(request) {
    <Finished request={request}/>
  } else {
    <NoSuchReturn number={number}/>
  }
}

pub view NoSuchReturn(number: Int) {
  <div class="empty">
    <h1>"There's no return R-{number}"</h1>
    <p>"If it was reopened, its labels are no longer valid."</p>
    <a href="/returns">"See all returns"</a>
  </div>
}

view Finished(request: Request) {
  reopening = state.ledger.reopening(request, calendar.today)
  cartons = request.cartons()

  <header>
    <hgroup>
      <h1>"Return {request.label()}"</h1>
      <p>
        "{explain.overview(request.portions, cartons.size)} "
        <b>"Expect a credit of {words.money(total_credit(request.portions))}."</b>
      </p>
    </hgroup>
    <div class="row">
      if reopening == :allowed {
        <button class="ghost" on.click={ask_to_reopen(request.number)}>
          <Icon name={icons.undo_2}/>"Reopen"
        </button>
      }
      if not saving.standing.is_unsaved {
        <button class="primary" on.click={Window.print()}>
          <Icon name={icons.printer}/>"Print labels and credit"
        </button>
      }
    </div>
  </header>

  // Most returns are too old, so that goes without saying.
  if reopening is :refused(refusal) and refusal != :too_old {
    <p class="muted reopen-first">{why_not(refusal)}</p>
  }
  <CreditNotes request={request}/>

  // A return that isn't saved would stop counting against its deliveries, so it mustn't be sent.
  if saving.standing.is_unsaved {
    <p class="alert warning">
      "There are no labels until the page can save. If it still can't, reload to see what was saved."
    </p>
  } else {
    <Boxes cartons={cartons} number={request.number}/>
  }
  <section>
    <h2>"Credit for {request.label()}, line by line"</h2>
    <Statement portions={request.portions} books={state.ledger.books(request.date)}/>
  </section>
  <div class="card closing">
    <Totals portions={request.portions}/>
    <div class="two-lines signed">
      <small>"The packs are as described above."</small>
      <span class="signature">{request.signed_by}</span>
      <small>{locale.date(request.date)}</small>
    </div>
  </div>
}

fn why_not(refusal: NotReopened) -> Text {
  match refusal {
    :has_note => "This return can't be reopened, since it has a credit note."
    :waits_for(later) =>
      "This return can't be reopened until R-{later} is, since they have a batch in common."
    :too_old | :no_return => "This return can no longer be reopened."
  }
}

action ask_to_reopen(number: Int) {
  skip if running

  detail = "Its packs go back in the crate. Throw away any labels that you've printed for it."
  if not await dialog.confirm("Reopen this return?", detail: detail, accept: "Reopen it") { return }
  reopening = state.reopen(number) else return
  match reopening {
    :allowed => router.push("/")
    :refused(refusal) => toasts.show(why_not(refusal), kind: :warning)
  }
}
