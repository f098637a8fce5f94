// One line of the crate, with what happens to each part of it.
import icons { Icon }
import ./entry_form
import ./kinds { KindTag }
import ../calendar
import ../explain
import ../rules/expiry
import ../rules/goods { Line }
import ../rules/portions { Portion }
import ../state
import ../words

pub view LineCard(line: Line) {
  goods = line.goods
  product = goods.batch.product

  <li class="card line" class.correcting={entry_form.correcting?.id == line.id}>
    <header>
      <div>
        <h3>{product.title} " " <span class="batch muted">{goods.batch.label()}</span></h3>
        <small class="muted facts">
          "{words.quantity(goods.quantity, product)} · Exp. {expiry.label(goods.expiry)} · "
          "{goods.seal.label} · {goods.history.label}"
        </small>
      </div>
      <button
        class="ghost icon"
        aria-label="Correct {goods.batch.label()}"
        on.click={entry_form.begin_correction(line)}
      >
        <Icon name={icons.pencil}/>
      </button>
      <button
        class="ghost icon"
        aria-label="Remove {goods.batch.label()}"
        on.click={state.remove(line.id)}
      >
        <Icon name={icons.x}/>
      </button>
    </header>
    for i, portion in state.portions if portion.line.id == line.id key i {
      <PortionRow portion={portion}/>
    }
  </li>
}

view PortionRow(portion: Portion) {
  <div class="portion">
    <div class="where"><KindTag kind={portion.kind()}/></div>
    <div class="two-lines why">
      <span><b>"{words.packs(portion.packs)}."</b> " {explain.reason(portion, state.books)}"</span>
      if explain.working(portion, calendar.today) is some(working) { <small>{working}</small> }
    </div>
    <b class="number credit" class.muted={portion.credit() == 0}>{words.money(portion.credit())}</b>
  </div>
}
