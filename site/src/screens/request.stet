// One finished return, with its labels and its credit.
import icons { Icon }
import locale
import router
import widgets/dialog
import widgets/toasts
import ../calendar
import ../explain
import ../layout { Layout }
import ../parts/boxes { Boxes }
import ../parts/credit_notes { CreditNotes }
import ../parts/statement { Statement, Totals }
import ../rules/desk
import ../rules/portions { total_credit }
import ../rules/requests { Request }
import ../saving
import ../state
import ../words

view RequestScreen(number: Int) at "/returns/{number}" in Layout {
  <title>"Return R-{number}"</title>
  if state.ledger.request(number) is some(request) {
    <Finished request={request}/>
  } else {
    <NoSuchReturn number={number}/>
  }
}

pub view NoSuchReturn(number: Int) {
  <div class="empty">
    <h1>"There's no return R-{number}"</h1>
    <p>"If it was reopened, its labels are no longer valid."</p>
    <a href="/returns">"See all returns"</a>
  </div>
}

view Finished(request: Request) {
  in_the_way = why_not_reopened(request.number)
  cartons = request.cartons()

  <header>
    <hgroup>
      <h1>"Return {request.label()}"</h1>
      <p>
        "{explain.overview(request.portions, cartons.size)} "
        <b>"Expect a credit of {words.money(total_credit(request.portions))}."</b>
      </p>
    </hgroup>
    <div class="row">
      if desk.is_still_here(request, calendar.today) and in_the_way is none {
        <button class="ghost" on.click={ask_to_reopen(request.number)}>
          <Icon name={icons.undo_2}/>"Reopen"
        </button>
      }
      if not saving.standing.is_unsaved {
        <button class="primary" on.click={Window.print()}>
          <Icon name={icons.printer}/>"Print labels and credit"
        </button>
      }
    </div>
  </header>
  if in_the_way is some(why) { <p class="muted reopen-first">{why}</p> }
  <CreditNotes request={request}/>

  // A return that isn't saved would stop counting against its deliveries, so it mustn't be sent.
  if saving.standing.is_unsaved {
    <p class="alert warning">
      "There are no labels until the page can save. If it still can't, reload to see what was saved."
    </p>
  } else {
    <Boxes cartons={cartons} number={request.number}/>
  }
  <section>
    <h2>"Credit for {request.label()}, line by line"</h2>
    <Statement portions={request.portions} books={state.ledger.books(request.date)}/>
  </section>
  <div class="card closing">
    <Totals portions={request.portions}/>
    <div class="two-lines signed">
      <small>"The packs are as described above."</small>
      <span class="signature">{request.signed_by}</span>
      <small>{locale.date(request.date)}</small>
    </div>
  </div>
}

// No other return is named if this one is too old, since reopening that wouldn't help then.
fn why_not_reopened(number: Int) -> Text? {
  request = try state.ledger.request(number)
  if not request.notes.is_empty() {
    return "This return can't be reopened, since it has a credit note."
  }

  if not desk.is_still_here(request, calendar.today) { return none }
  later = try state.ledger.to_reopen_before(request)
  "This return can't be reopened until {later.label()} is, since they have a batch in common."
}

action ask_to_reopen(number: Int) {
  skip if running

  detail = "Its packs go back in the crate. Throw away any labels that you've printed for it."
  if not await dialog.confirm("Reopen this return?", detail: detail, accept: "Reopen it") { return }
  is_reopened = state.reopen(number) else return
  if is_reopened {
    router.push("/")
  } else if why_not_reopened(number) is some(why) {
    toasts.show(why, kind: :warning)
  } else {
    toasts.show("This return can no longer be reopened.", kind: :warning)
  }
}
