// The form that turns the crate into a finished return.
import icons { Icon }
import router
import ./entry_form
import ../rules/desk { Refusal }
import ../rules/portions { Portion }
import ../state

table advice(refusal: Refusal) -> Str {
  :out_of_date     => "The date or the crate has just changed. Check the return again, and tick the box."
  :nothing_to_send => "There's nothing to send back."
  :unsigned        => "Enter your name."
}

pub view Declaration() {
  var name = ""
  var problem = ""

  // The tick is for the return as it then stood, so it goes if the return changes.
  var agreed: List<Portion> = []

  fn finish() {
    if @agreed != state.portions {
      @problem = "Check the return, and tick the box."
      return
    }

    finished = state.finish(@agreed, @name) catch refusal {
      @problem = advice(refusal)
      return
    }

    if finished is some(number) { router.replace("/returns/{number}") }
  }

  <form aria-label="Declaration" on.submit={finish()}>
    if entry_form.is_unfinished {
      <p class="alert warning">
        "An entry is still open in the crate's form, and isn't counted here."
      </p>
    }
    <label>"Your name" <input autocomplete="name" maxlength="60" value={edit @name}/></label>
    <label>
      <input
        type="checkbox"
        checked={@agreed == state.portions}
        on.change={@agreed = if checked { state.portions } else { [] }}
      />
      "The packs are as described above."
    </label>
    if not @problem.is_empty() { <p class="danger" role="alert">{@problem}</p> }
    <button class="primary"><Icon name={icons.signature}/>"Finish and make labels"</button>
  </form>
}
