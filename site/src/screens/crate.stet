// The first screen, where staff enter what's in the crate and see it sorted.
import icons { Icon }
import ../layout { Layout }
import ../parts/bench { Bench }
import ../parts/entry_form { EntryForm }
import ../parts/line_card { LineCard }
import ../state

view Crate() at "/" in Layout {
  <title>"Pharmacy Stock Return"</title>
  <header>
    <hgroup>
      <h1>"What's in the crate?"</h1>
      <p>
        "Enter each batch. We'll find its deliveries, sort it into boxes and work out your credit."
      </p>
    </hgroup>
  </header>
  <div class="workspace">
    <EntryForm/>
    <div class="stack">
      <Bench/>
      if state.crate.is_empty() { <EmptyCrate/> } else { <Lines/> }
    </div>
  </div>
}

view EmptyCrate() {
  <div class="empty invitation">
    <h2>"The crate is empty"</h2>
    <p>
      "Add your first packs with the form, or try a crate with a bit of everything: a recall, a broken cold chain and a delivery that has mostly gone back already."
    </p>
    <button on.click={state.load_sample()}>
      <Icon name={icons.package_open}/>"Try a sample crate"
    </button>
  </div>
}

// The newest line comes first, where it can be seen from the form.
view Lines() {
  <ul class="stack lines" aria-label="In the crate" tabindex="-1">
    for line in state.crate.reversed() { <LineCard line={line}/> }
  </ul>
}
