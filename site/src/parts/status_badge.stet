// How far the wholesaler has settled a return.
import ../rules/settlement { Status }

table tone(status: Status) -> Literal {
  :overdue  => "danger"
  :awaiting => ""
  :short    => "warning"
  :settled  => "success"
}

pub view StatusBadge(status: Status) {
  <span class="badge return-status {tone(status)}">{status.label}</span>
}
