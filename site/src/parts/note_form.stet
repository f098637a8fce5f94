// The form that records a credit note on a finished return.
import icons { Icon }
import widgets/toasts
import ./kinds { KindTag }
import ../note_entry { Field, Mistake, NoteEntry, RowEntry }
import ../rules/notes { Refusal }
import ../rules/requests { Request }
import ../rules/settlement
import ../state
import ../words

// These are outside the view, so that a half-filled note survives a look at another screen. Each is
// kept under its return as that was filed.
var entries = Map<Request, NoteEntry>()

// Why a note was refused, which is shown beside the part of the form that it's about. If the return
// has gone, so has the form.
type Place = number | row(Size, Field) | foot | notice
data Problem { place: Place, advice: Text }

pub fn is_open(request: Request) -> Bool { @entries.has(request.as_filed()) }

pub fn open(request: Request) {
  @entries[request.as_filed()] = NoteEntry(request)
  Window.focus("note-number")
}

fn close(request: Request) {
  _ = @entries.swap_remove(request.as_filed())
  Window.focus("credit-notes")
}

pub view NoteForm(request: Request) {
  var problem: Problem? = none
  live filed = request.as_filed()

  fn submit() {
    entry = copy (@entries.get(@filed) else return)
    is_recorded = state.record_note(@filed, entry) catch why {
      found = match why {
        Mistake(mistake) => explain_mistake(mistake)
        Refusal(refusal) => explain_refusal(refusal, @filed)
      }

      @problem = found
      return point_to(found)
    }

    if is_recorded { close(request) }
  }

  if @entries.get(@filed) is some(entry) {
    <form
      class="card note-form"
      aria-label="Credit note"
      on.submit={submit()}
      on.input={@problem = none}
    >
      <div class="heading">
        <label>
          "Note number"
          <input
            id="note-number"
            autocomplete="off"
            spellcheck="false"
            aria-invalid={@problem?.place == :number}
            aria-describedby="note-problem"
            value={edit entry.number}
          />
        </label>
        if @problem is some(it) and it.place == :number { <Advice problem={it}/> }
        <label class="remark">
          "Remark (optional)" <input autocomplete="off" value={edit entry.remark}/>
        </label>
      </div>
      <div class="row">
        <button
          type="button"
          on.click={
            @problem = none
            credit_the_rest(request)
          }
        >
          <Icon name={icons.check_check}/>"Credit the rest in full"
        </button>
        <small class="muted">
          "Refused includes lost or destroyed. Back with you is for packs that were never sent, or were handed back."
        </small>
      </div>
      for at, row in entry.rows key row.row {
        <RowFields request={request} problem={@problem} typed={edit entry.rows[at]}/>
      }
      if @problem is some(it) and it.place == :foot { <Advice problem={it}/> }
      <footer>
        <button class="primary">"Record note"</button>
        <button type="button" class="ghost" on.click={close(request)}>"Discard"</button>
      </footer>
    </form>
  }
}

view RowFields(request: Request, problem: Problem?, edit typed: RowEntry) {
  row = @typed.row
  portion = request.portions[row]
  batch = portion.line.goods.batch

  <fieldset class="answer" aria-labelledby="note-row-{row}">
    <div class="two-lines about" id="note-row-{row}">
      <span>
        <b>{batch.product.title}</b> " "
        <span class="batch">{batch.label()}</span> " "
        <KindTag kind={portion.kind()}/>
      </span>
      <small>
        "{words.origin(portion)} · {words.money(portion.credit_per_pack())} each · "
        <b class="unanswered">"{settlement.packs_of(request, row).unanswered} unanswered"</b>
      </small>
    </div>
    for field in Field.all {
      <label>
        {field.label}
        <input
          id="note-{row}-{field.name}"
          autocomplete="off"
          inputmode={if field == :amount { "decimal" } else { "numeric" }}
          placeholder={if field == :amount { "$" } else { "packs" }}
          aria-invalid={problem?.place == :row(row, field)}
          aria-describedby="note-problem"
          value={@typed.text(field)}
          on.input={@typed.enter(field, value, portion)}
        />
      </label>
    }
    if problem is some(it) and it.place is :row(at, _) and at == row { <Advice problem={it}/> }
  </fieldset>
}

view Advice(problem: Problem) {
  <p class="field-error" id="note-problem" role="alert">{problem.advice}</p>
}

fn credit_the_rest(request: Request) {
  if edit @entries.get(request.as_filed()) is some(entry) { entry.credit_the_rest(request) }
}

fn point_to(problem: Problem) {
  match problem.place {
    :number => Window.focus("note-number")
    :row(row, field) => Window.focus("note-{row}-{field.name}")
    :foot => {}
    :notice => toasts.show(problem.advice, kind: :warning, duration: 0s)
  }
}

fn explain_mistake(mistake: Mistake) -> Problem {
  (place, advice): (Place, Text) = match mistake {
    :unreadable(row, :amount) =>
      (:row(row, :amount), "Enter an amount from $0.00 to $99,999.99, in whole cents.")
    :unreadable(row, field) => (:row(row, field), "Enter a whole number of packs, 0 or more.")
    :no_amount(row) =>
      (:row(row, :amount), "Enter the amount for the credited packs, even if it's 0.00.")
  }

  Problem { place, advice }
}

fn explain_refusal(refusal: Refusal, filed: Request) -> Problem {
  (place, advice): (Place, Text) = match refusal {
    :blank_number => (:number, "Enter the note's number.")
    :number_used => (:number, "This return already has a note with that number.")
    :nothing_answered => (:foot, "Enter some packs or an amount in at least one row.")
    :too_many(row) => (:row(row, :credited), too_many(filed.number, row))
    :not_sent(_) => (:foot, "Packs that stayed at the pharmacy can't be answered for.")
    :no_return => (:notice, "{filed.label()} was reopened or erased, so the note wasn't recorded.")
  }

  Problem { place, advice }
}

// Another tab may have answered for the packs, so this asks the ledger as it now is.
fn too_many(number: Int, row: Size) -> Text {
  request = state.ledger.request(number) else panic("it was just checked")
  match settlement.packs_of(request, row).unanswered {
    0 => "Earlier notes have answered for all of this row's packs."
    left => "This row answers for more than the {words.packs(left)} still unanswered."
  }
}
