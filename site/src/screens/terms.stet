// The recalls in force, and the terms in words. Their numbers come from the rules.
import icons { Icon }
import router
import ../layout { Layout }
import ../parts/carton_picture { CartonPicture }
import ../parts/entry_form
import ../parts/kinds
import ../rules/batches { Batch, Recall }
import ../rules/packing
import ../rules/policy
import ../rules/portions { Kind }
import ../state
import ../words

view Terms() at "/terms" in Layout {
  <title>"Recalls and terms"</title>
  <header>
    <hgroup>
      <h1>"Recalls and terms"</h1>
      <p>
        "Credit is always a share of what you paid on the matched delivery, after any discount."
      </p>
    </hgroup>
  </header>
  <div class="columns">
    for recall in state.ledger.recalls key recall.notice { <RecallNotice recall={recall}/> }
  </div>
  <section>
    <h2>"Where packs go"</h2>
    <ul class="destinations">
      for kind in Kind.all {
        <li class="kind-{kind.name}">
          <div class="picture"><CartonPicture kind={kind} packs={10}/></div>
          <h3>{kinds.title(kind)}</h3>
          <p>{terms_of(kind)}</p>
          if kind != :stays {
            <small class="muted">"Up to {packing.capacity(kind)} packs to a box."</small>
          }
        </li>
      }
    </ul>
  </section>
  <section>
    <h2>"How packs are matched"</h2>
    <p class="matching">
      "A delivery matches if it has the same batch and expiry, and packs that haven't yet come back. "
      "Resalable packs take the newest delivery first, and all others the oldest. "
      "Packs that can earn credit are matched before those that can't."
    </p>
  </section>
}

view RecallNotice(recall: Recall) {
  first = Batch { product: recall.product, serial: recall.first }
  last = Batch { ..first, serial: recall.last }

  <article class="card stack recall kind-recall">
    <hgroup>
      <h2><Icon name={icons.octagon_alert}/>"{recall.notice}: {recall.product.title}"</h2>
      <p class="range">"Batches {first.label()} to {last.label()}. {recall.reason}"</p>
    </hgroup>
    for batch, packs in outstanding(recall) key batch.serial {
      <div class="row">
        <span class="outstanding">
          "{batch.label()}: {words.packs(packs)} not yet returned or in the crate"
        </span>
        if packs > 0 {
          <button class="end" on.click={start_return(batch)}>"Return {batch.label()}"</button>
        }
      </div>
    }
  </article>
}

fn outstanding(recall: Recall) -> Map<Batch, Int> {
  var packs = Map<Batch, Int>()
  for delivery in state.ledger.deliveries.filter(it => recall.covers(it.batch)) {
    packs.get_or_insert(delivery.batch, 0) += state.books.packs_left(delivery, state.portions)
  }

  packs
}

fn start_return(batch: Batch) {
  entry_form.begin_with(batch)
  router.push("/")
}

fn terms_of(kind: Kind) -> Text {
  match kind {
    :restock => "Sealed, kept at {words.climate(:room)}, with {policy.months_needed} months or more to expiry. "
      + "Full credit for {policy.full_credit_days} days after delivery, "
      + "then {policy.late_percent}% up to day {policy.late_credit_days}."
    :cold => "Sealed, kept at {words.climate(:fridge)}, with {policy.months_needed} months or more to expiry. "
      + "Fridge products earn full credit, but only for {policy.fridge_days} days after delivery."
    :recall => "Any pack in a recalled range, whatever its age or condition. "
      + "Full credit for each one that matches a delivery."
    :disposal => "Unsealed, expired or badly stored. Expired packs that are still sealed earn "
      + "{policy.expired_percent}% for {policy.expired_days} days, and the rest earn nothing."
    :stays => "Usable packs that we can't take: short-dated, past their window, "
      + "or more than our deliveries account for."
  }
}
