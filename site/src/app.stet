import calls { CallError }
import widgets/dialog
import ./layout { Layout }
import ./screens/crate
import ./screens/deliveries
import ./screens/request
import ./screens/returns
import ./screens/review
import ./screens/terms
import ./state

// Nothing erases the returns without asking.
claim before state.start_over() { dialog.confirm returned true }

view NotFound(error: CallError) at else in Layout {
  <title>"Not found"</title>
  <div class="empty"><h1>{error.message}</h1><a href="/">"Back to the crate"</a></div>
}
