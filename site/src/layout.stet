import icons { Icon }
import router
import widgets/dialog
import widgets/toasts
import ./demo

pub view Layout(children: view()) {
  live section = router.segments().first() else ""

  <div class="shell">
    <header>
      <a class="brand" href="/"><Icon name={icons.pill_bottle}/>"{demo.wholesaler} Returns"</a>
      <nav>
        <a href="/" aria-current={if @section is "" | "review" { "page" }}>
          <Icon name={icons.package_open}/>"Crate"
        </a>
        <a href="/deliveries" aria-current={if @section == "deliveries" { "page" }}>
          <Icon name={icons.truck}/>"Deliveries"
        </a>
        <a href="/returns" aria-current={if @section == "returns" { "page" }}>
          <Icon name={icons.receipt_text}/>"Returns"
        </a>
        <a href="/terms" aria-current={if @section == "terms" { "page" }}>
          <Icon name={icons.scale}/>"Terms"
        </a>
      </nav>
      <div class="row muted wide-only"><Icon name={icons.store}/>{demo.pharmacy}</div>
    </header>
    <main class="flow">children()</main>
    <toasts.ToastList/>
    <dialog.ConfirmDialog/>
  </div>
}
