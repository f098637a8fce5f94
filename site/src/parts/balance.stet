// A bar of one delivery's packs: those returned before, those in the crate, and the rest.
pub view Balance(delivered: Int, returned: Int, in_crate: Int) {
  <span class="balance" aria-hidden="true">
    <span class="returned" style.flex-grow="{returned}"></span>
    <span class="in-crate" style.flex-grow="{in_crate}"></span>
    <span style.flex-grow="{delivered - returned - in_crate}"></span>
  </span>
}

pub view BalanceKey() {
  <p class="row key muted wide-only" aria-hidden="true">
    <span><i class="returned"></i>"Returned"</span>
    <span><i class="in-crate"></i>"In this crate"</span>
    <span><i></i>"Left"</span>
  </p>
}
