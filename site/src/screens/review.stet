// The crate as it would be sent, to check before it's signed.
import icons { Icon }
import ../explain
import ../layout { Layout }
import ../parts/boxes { Boxes }
import ../parts/declaration { Declaration }
import ../parts/statement { Statement, Totals }
import ../state

view Review() at "/review" in Layout {
  <title>"Check and sign"</title>
  <header>
    <hgroup>
      <h1>"Check and sign"</h1>
      <p>{explain.overview(state.portions, state.cartons.size)}</p>
    </hgroup>
    <a class="button ghost" href="/"><Icon name={icons.arrow_left}/>"Back to the crate"</a>
  </header>
  if not state.cartons.is_empty() { <Boxes cartons={state.cartons}/> }
  if not state.portions.is_empty() {
    <section>
      <h2>"Your credit, line by line"</h2>
      <Statement portions={state.portions} books={state.books}/>
    </section>
  }
  if not state.cartons.is_empty() {
    <div class="card closing"><Totals portions={state.portions}/><Declaration/></div>
  }
}
