// What's known about a batch as soon as its number is typed: any recall, and its deliveries.
import icons { Icon }
import ./balance { Balance }
import ../calendar
import ../rules/batches { Batch }
import ../rules/expiry
import ../rules/goods { Delivery }
import ../rules/portions { packs_from }
import ../state
import ../words

pub view Matches(batch: Batch) {
  product = batch.product
  deliveries = state.books.deliveries_of(batch)

  <div class="matches">
    <div class="two-lines">
      <b>"{product.title}, {product.pack}"</b>
      <small>
        "{product.packs_per_case} to a case · Keep at {words.climate(product.climate)}"
        if deliveries.first() is some(newest) { " · Exp. {expiry.label(newest.expiry)}" }
      </small>
    </div>
    for recall in state.books.recalls if recall.covers(batch) key recall.notice {
      <p class="recalled kind-recall" role="alert">
        <Icon name={icons.octagon_alert}/>
        <span><b>"Recall {recall.notice}."</b> " {recall.reason}"</span>
      </p>
    }
    for delivery in deliveries { <Match delivery={delivery}/> }
    if deliveries.is_empty() {
      <p>"We never delivered this batch to you, so it can't earn credit."</p>
    }
  </div>
}

view Match(delivery: Delivery) {
  <div class="match">
    <span>
      "{words.invoice(delivery)}, {words.age(delivery.date, calendar.today)} at {words.money(delivery.paid)}"
    </span>
    <b>"{state.books.packs_left(delivery, state.portions)} of {delivery.packs()} left"</b>
    <Balance
      delivered={delivery.packs()}
      returned={packs_from(state.books.earlier, delivery)}
      in_crate={packs_from(state.portions, delivery)}
    />
  </div>
}
