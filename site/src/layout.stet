import icons { Icon }
import router
import widgets/dialog
import widgets/toasts
import ./demo
import ./saving
import ./state

pub view Layout(children: view()) {
  live section = router.segments().first() else ""

  <div class="shell">
    <header>
      <a class="brand" href="/"><Icon name={icons.pill_bottle}/>"{demo.wholesaler} Returns"</a>
      <nav>
        <a href="/" aria-current={if @section is "" | "review" { "page" }}>
          <Icon name={icons.package_open}/>"Crate"
        </a>
        <a href="/deliveries" aria-current={if @section == "deliveries" { "page" }}>
          <Icon name={icons.truck}/>"Deliveries"
        </a>
        <a href="/returns" aria-current={if @section == "returns" { "page" }}>
          <Icon name={icons.receipt_text}/>"Returns"
        </a>
        <a href="/terms" aria-current={if @section == "terms" { "page" }}>
          <Icon name={icons.scale}/>"Terms"
        </a>
      </nav>
      <div class="row muted wide-only"><Icon name={icons.store}/>{demo.pharmacy}</div>
    </header>
    <main class="flow">
      <StorageProblems/>
      children()
      <Footer/>
    </main>
    <toasts.ToastList/>
    <dialog.ConfirmDialog/>
  </div>
}

view StorageProblems() {
  if saving.standing.is_unreadable {
    <p class="alert danger unreadable" role="alert">
      "What was saved here couldn't be read, so your crate and your own returns are missing. "
      "Nothing can be changed, and Start over is the way on. "
      <button class="link" on.click={ask_to_start_over()}>"Start over"</button>
    </p>
  }
  if saving.standing == :overtaken {
    <p class="alert danger unsaved" role="alert">
      "Another tab has saved, so this one can't. "
      "A reload is the way on, and it loses what's unsaved here."
    </p>
  } else if saving.standing.is_unsaved {
    <p class="alert danger unsaved" role="alert">
      "This browser won't save, so anything new here will be lost when you leave. "
      <button class="link" on.click={saving.save()}>"Try saving again"</button>
    </p>
  }
}

view Footer() {
  <footer class="row muted">
    <span>"The deliveries, prices and recalls are made up. Nothing leaves this browser."</span>
    <button class="link" on.click={ask_to_start_over()}>"Start over with fresh deliveries"</button>
  </footer>
}

action ask_to_start_over() {
  skip if running

  saving.read_again()
  warns = saving.standing.is_unreadable
  if not await confirm_start_over(warns) { return }

  // The data may have been damaged while the page was asking.
  saving.read_again()
  if not warns and saving.standing.is_unreadable and not await confirm_start_over(true) { return }
  state.start_over()
  router.push("/")
}

fn confirm_start_over(warns_of_labels: Bool) -> Bool {
  var detail = "This erases your crate, your returns and their credit notes, and dates the deliveries from today."
  if warns_of_labels {
    detail += " Earlier returns will stop counting, and their numbers may come again, "
      + "so throw away any old labels."
  }

  await dialog.confirm("Start over?", detail: detail, accept: "Erase them", is_destructive: true)
}
