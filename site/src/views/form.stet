// What the page's dialogs have in common.
import unicode
import widgets/dialog
import widgets/toasts
import ../rules/book { Refusal }
import ../rules/typed { Mistake }
import ../rules/units { Name }

// Something that a form needs and wasn't given.
pub table Gap | message: Str {
  market      | "Give the market a name."
  first_day   | "Choose a first day from 1957 to 2999."
  product     | "Give the product a name."
  spending    | "Write the spending in whole cedis, from 1 to 10000."
  seller      | "Give the seller a name."
}

// Keeps what's wrong with one form, for its FormDialog to show.
pub helper form_state(on.close) {
  pub var problem: Text? = none

  pub fn close() { on.close() }

  pub fn refuse(message: Str) { @problem = message }

  // Closes the form if it's saved, and otherwise says why not.
  pub fn submit(save: fn() fails Gap | Mistake | Refusal) {
    save() catch failure {
      return refuse(match failure {
        Gap(gap) => gap.message
        Mistake(mistake) => mistake.message
        Refusal(refusal) => refusal.message
      })
    }

    close()
  }
}

// A click outside doesn't close it, since that would lose whatever had been typed.
pub view FormDialog(title: Str, accept: Str, form: form_state, on.accept, children: view()) {
  <dialog.AlertDialog aria-label={title} on.close={form.close()}>
    <form on.submit={on.accept()}>
      <h2>{title}</h2>
      children()
      if form.problem is some(message) { <p class="problem" role="alert">{message}</p> }
      <footer>
        <button type="button" on.click={form.close()}>"Cancel"</button>
        <button class="primary">{accept}</button>
      </footer>
    </form>
  </dialog.AlertDialog>
}

pub fn name_from(text: Str) -> Name? { Name.of(unicode.trim(text)) }

pub fn show_refusal(refusal: Refusal) { toasts.show(refusal.message, kind: :error, duration: 10s) }
