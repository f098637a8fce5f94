// The crate as it would be sent, to check before it's signed.
import icons { Icon }
import ../explain
import ../layout { Layout }
import ../parts/boxes { Boxes }
import ../parts/declaration { Declaration }
import ../parts/statement { Statement, Totals }
import ../rules/packing
import ../state
import ../words

view Review() at "/review" in Layout {
  <title>"Check and sign"</title>
  <header>
    <hgroup>
      <h1>"Check and sign"</h1>
      <p>{explain.overview(state.portions, state.cartons.size)}</p>
    </hgroup>
    <a class="button ghost" href="/"><Icon name={icons.arrow_left}/>"Back to the crate"</a>
  </header>
  if not state.cartons.is_empty() {
    <FewerBoxes/>
    <Boxes cartons={state.cartons}/>
  }
  if not state.portions.is_empty() {
    <section>
      <h2>"Your credit, line by line"</h2>
      <Statement portions={state.portions} books={state.books}/>
    </section>
  }
  if not state.cartons.is_empty() {
    <div class="card closing"><Totals portions={state.portions}/><Declaration/></div>
  }
}

view FewerBoxes() {
  live boxes_saved = packing.pack(state.portions, false).size - state.cartons.size

  <div class="fewer-boxes">
    <label>
      <input
        type="checkbox"
        aria-describedby="fewer-boxes-hint"
        checked={state.uses_fewer_boxes}
        on.change={state.use_fewer_boxes(checked)}
      />
      "Use fewer boxes"
    </label>
    <b class="saving" role="status">
      if state.uses_fewer_boxes {
        if @boxes_saved > 0 {
          "This saves {words.boxes(@boxes_saved)}."
        } else {
          "This saves none."
        }
      }
    </b>
    <small id="fewer-boxes-hint" class="muted">
      "Part-full Recall and Disposal boxes go together if they fit. "
      "Restock and Cold restock are never joined to anything."
    </small>
  </div>
}
