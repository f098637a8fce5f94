// The form that puts packs in the crate, or corrects a line that's there.
import icons { Icon }
import storage
import text_search
import widgets/combobox
import widgets/toasts
import ./matches { Matches }
import ../draft { Draft, Drafts }
import ../entry { Field }
import ../rules/batches { Batch }
import ../rules/expiry
import ../rules/goods { History, Line, Seal }
import ../state
import ../words

// These are outside the view, so that a half-filled form survives a look at another screen. Each
// tab also keeps its own drafts through a reload.
live kept = storage.slot("drafts", Drafts {}, area: :session, shows_notice: false)
var drafts = @kept.value
var shows_problems = false
var entries_closed = 0

live typed = @drafts.open.typed
pub live correcting = @drafts.open.correcting
pub live is_unfinished = @drafts.are_unfinished()
live batch = batches.parse(@typed.batch)
live is_outdated = @correcting is some(seen) and not state.crate.has(seen)

task keep_drafts {
  restart on @drafts

  @kept.set(@drafts)
}

task drop_outdated_correction {
  run while @is_outdated

  // The one that was waiting behind it may be outdated too.
  while @is_outdated { drop_correction() }
}

pub view EntryForm() {
  <form class="card entry" aria-label="Packs to return" on.submit={submit()}>
    <h2>
      if @correcting is none { "Add packs" } else { "Correct this line" }
    </h2>
    <BatchField/>
    <Amounts/>
    <Condition/>
    <Buttons key={@entries_closed}/>
  </form>
}

// Each entry gets buttons of its own. Stet drops the rest of a double click or tap that has put
// another control in its place, so that can't reach the entry that was waiting.
view Buttons() {
  <footer
    role="presentation"
    on.mousedown={ignore_if_repeated(event)}
    on.click={ignore_if_repeated(event)}
  >
    if @correcting is none {
      <button class="primary"><Icon name={icons.plus}/>"Add to crate"</button>
      <button type="button" id="discard" class="ghost" on.click={discard()}>"Clear"</button>
    } else {
      <button class="primary">"Save changes"</button>
      <button type="button" id="discard" class="ghost" on.click={discard()}>"Cancel"</button>
    }
  </footer>
}

// Nor does the second click take the focus, or send again an entry that was refused.
fn ignore_if_repeated(event: PointerEvent) {
  if event.click_count > 1 { event.prevent_default() }
}

view BatchField() {
  <div class="batch-field">
    <label for="batch">"Batch number"</label>
    <combobox.Combobox
      id="batch"
      placeholder="Type a batch or a product"
      spellcheck="false"
      text={@typed.batch}
      options={suggestions(@typed.batch)}
      aria-invalid={is_flagged(:batch)}
      aria-describedby="problem-batch"
      on.input={@drafts.open.typed.enter_batch(value)}
      on.pick={pick(value)}
    >
      view row(option) {
        <span class="batch">{option.label()}</span> " "
        <span class="muted">{option.product.title}</span>
      }
    </combobox.Combobox>
    <Problem field={:batch}/>
    if @batch is some(batch) { <Matches batch={batch}/> }
  </div>
}

view Amounts() {
  <div class="amounts">
    <TextField
      field={:expiry}
      id="expiry"
      label="Expiry"
      placeholder="MM/YYYY"
      value={@typed.expiry.text}
      on.input={@drafts.open.typed.enter_expiry(value)}
    />
    <TextField
      field={:quantity}
      id="quantity"
      label="Full cases"
      inputmode="numeric"
      placeholder="0"
      value={@typed.cases}
      on.input={@drafts.open.typed.cases = value}
    />
    <TextField
      field={:quantity}
      label="Loose packs"
      inputmode="numeric"
      placeholder="0"
      value={@typed.loose}
      on.input={@drafts.open.typed.loose = value}
    />
    <Problem field={:expiry}/>
    <ExpiryMismatch/>
    <Problem field={:quantity}/>
    if @batch is some(batch) and @typed.quantity() is some(quantity) and quantity.cases > 0 {
      <small class="muted conversion">{words.quantity(quantity, batch.product)}</small>
    }
  </div>
}

// A wrong expiry would cost the credit, and could send good packs to be destroyed.
view ExpiryMismatch() {
  entered = expiry.parse(@typed.expiry.text) else return
  deliveries = state.books.deliveries_of(@batch else return)

  if deliveries.first() is some(newest) and deliveries.all(it => it.expiry != entered) {
    <small class="warning mismatch" role="alert">
      "We delivered this batch with expiry {expiry.label(newest.expiry)}. Check the pack."
    </small>
  }
}

view TextField(field: Field, label: Str, ...input) {
  <label>
    {label}
    <input
      ...
      autocomplete="off"
      aria-invalid={is_flagged(field)}
      aria-describedby="problem-{field.name}"
    />
  </label>
}

view Condition() {
  <fieldset id="seal" tabindex="-1" aria-describedby="problem-seal">
    <legend>"Seals"</legend>
    <div class="choices three">
      for seal in Seal.all {
        <label>
          <input
            type="radio"
            name="seal"
            checked={@typed.seal == seal}
            on.change={@drafts.open.typed.seal = seal}
          />
          {seal.label}
        </label>
      }
    </div>
    <Problem field={:seal}/>
  </fieldset>
  <fieldset id="history" tabindex="-1" aria-describedby="problem-history">
    <legend>"Storage since delivery"</legend>
    <div class="choices">
      for history in History.all {
        <label>
          <input
            type="radio"
            name="history"
            checked={@typed.history == history}
            on.change={@drafts.open.typed.history = history}
          />
          {history.label}
        </label>
      }
    </div>
    <Problem field={:history}/>
  </fieldset>
}

view Problem(field: Field) {
  if is_flagged(field) {
    <small class="field-error" id="problem-{field.name}">{field.advice}</small>
  }
}

fn is_flagged(field: Field) -> Bool { @shows_problems and @typed.lacks(field) }

fn suggestions(text: Str) -> List<Batch> {
  var found = List<Batch>()
  for delivery in reverse state.ledger.deliveries {
    option = delivery.batch
    is_match = batches.compact(option.label()).contains(batches.compact(text))
      or text_search.contains(option.product.title, text)
    if is_match and not found.has(option) { found.push(option) }
  }

  found
}

fn pick(chosen: Batch) {
  @drafts.open.typed.pick(chosen, state.books.deliveries_of(chosen).first()?.expiry)
}

fn submit() {
  goods = @typed.goods() else return show_problems()
  if @correcting is some(seen) {
    is_corrected = state.correct(seen, goods) else return
    if not is_corrected { return drop_correction() }
  } else {
    if not state.add(goods) { return }
    toasts.show("Added {words.packs(goods.packs())} of {goods.batch.label()}.", duration: 3s)
  }

  close_entry()
  Window.focus("batch")
}

// The button that was pressed is replaced, so its namesake gets the focus.
fn discard() {
  was_new = @correcting is none
  close_entry()
  if was_new == (@correcting is none) { Window.focus("discard") }
}

// The notice stays until it's dismissed, since the person may be in another tab.
fn drop_correction() {
  seen = @correcting else return
  if @drafts.open.has_changes() {
    why = "{seen.goods.batch.label()} has changed or left the crate"
    toasts.show(
      "{why}, so this correction wasn't saved: {@typed.quoted()}",
      kind: :warning,
      duration: 0s,
    )
  }

  close_entry()
}

fn show_problems() {
  @shows_problems = true
  if Field.all.first_where(field => @typed.lacks(field)) is some(first) { Window.focus(first.name) }
}

pub fn begin_correction(line: Line) {
  begin(Draft.of(line, state.ledger.deliveries))
  Window.focus("quantity")
}

pub fn begin_with(chosen: Batch) {
  if @correcting is none and @batch == chosen { return }
  begin(Draft {})
  pick(chosen)
}

fn begin(next: Draft) {
  @drafts.begin(next)
  @shows_problems = false
}

fn close_entry() {
  @drafts.close()
  @entries_closed += 1
  @shows_problems = false
}
