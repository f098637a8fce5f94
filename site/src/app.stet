import calls { CallError }
import widgets/dialog
import ./layout { Layout }
import ./parts/entry_form
import ./rules/ledger { Ledger }
import ./saving
import ./screens/crate
import ./screens/deliveries
import ./screens/query
import ./screens/request
import ./screens/returns
import ./screens/review
import ./screens/terms
import ./state

// Starting over and reopening both ask first, and only reopening withdraws a return.
claim before state.start_over() { dialog.confirm returned true }
claim before state.reopen(_) { dialog.confirm returned true }
claim never uses Ledger.withdraw except [state.reopen]
claim never uses Ledger.start_over except [state.start_over]

// A note is only removed after asking.
claim before state.remove_note(_, _) { dialog.confirm returned true }
claim never uses Ledger.remove_note except [state.remove_note]

// A new ledger would begin the returns' numbers again, so only a first visit makes one.
claim never uses Ledger.new except [saving.first_visit_desk]

// Nothing can go around saving.stet's tables, and so write this tab's desk over another's work.
claim never uses Storage.set except [saving.write, entry_form.keep_drafts]
claim never uses saving.write except [saving.change, saving.save, saving.start_over]

// Only Start over may replace damaged data, and only state.stet changes the desk.
claim never uses saving.start_over except [state.start_over]

claim never uses saving.change except [
  state.add,
  state.correct,
  state.remove,
  state.load_sample,
  state.use_fewer_boxes,
  state.finish,
  state.reopen,
  state.record_note,
  state.remove_note,
]

view NotFound(error: CallError) at else in Layout {
  <title>"Not found"</title>
  <div class="empty"><h1>{error.message}</h1><a href="/">"Back to the crate"</a></div>
}
