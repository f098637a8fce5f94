// The packing bench: how many packs are going each way, and what they're worth.
import icons { Icon }
import locale
import ./carton_picture { CartonPicture }
import ./kinds
import ../calendar
import ../rules/deadline
import ../rules/portions { Kind, total_credit, total_packs }
import ../state
import ../words

pub view Bench() {
  <section class="card bench" aria-label="Sorted so far">
    <ul>
      for kind in Kind.all { <Pile kind={kind}/> }
    </ul>
    <div class="row bottom-line">
      <p role="status">
        <span class="muted">"Expected credit "</span>
        <b class="total">{words.money(total_credit(state.portions))}</b>
      </p>
      if not state.cartons.is_empty() {
        <a class="button primary" href="/review">
          "Review {words.boxes(state.cartons.size)}"<Icon name={icons.arrow_right}/>
        </a>
      }
    </div>
    <DeadlineNotice/>
  </section>
}

view DeadlineNotice() {
  due = deadline.next(state.books, state.crate) else return
  day = if due.last_day == calendar.today { "today" } else { "by {locale.date(due.last_day)}" }

  <p class="deadline warning">
    <Icon name={icons.clock}/>"Finish {day}, or the credit drops by {words.money(due.loss)}."
  </p>
}

view Pile(kind: Kind) {
  packs = total_packs(state.portions.filter(portion => portion.kind() == kind))
  boxes = state.cartons.count(carton => carton.kinds.has(kind))

  <li class="pile kind-{kind.name}">
    <CartonPicture kind={kind} packs={packs}/>
    <b>{kinds.title(kind)}</b>
    <small class="muted">
      {words.packs(packs)}
      if boxes > 1 { " in {words.boxes(boxes)}" }
    </small>
  </li>
}
