import calls { CallError }
import ./layout { Layout }
import ./screens/crate
import ./screens/deliveries
import ./screens/request
import ./screens/returns
import ./screens/review
import ./screens/terms

view NotFound(error: CallError) at else in Layout {
  <title>"Not found"</title>
  <div class="empty"><h1>{error.message}</h1><a href="/">"Back to the crate"</a></div>
}
