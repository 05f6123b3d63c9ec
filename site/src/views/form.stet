// What the page's dialogs have in common.
import unicode
import widgets/dialog
import widgets/toasts
import ../rules/book { Refusal }
import ../rules/units { Name }

// A click outside doesn't close it, since that would lose whatever had been typed.
pub view FormDialog(
  title: Str,
  accept: Str,
  problem: Text?,
  on.accept,
  on.close,
  children: view(),
) {
  <dialog.AlertDialog aria-label={title} on.close={on.close()}>
    <form on.submit={on.accept()}>
      <h2>{title}</h2>
      children()
      if problem is some(message) { <p class="problem" role="alert">{message}</p> }
      <footer>
        <button type="button" on.click={on.close()}>"Cancel"</button>
        <button class="primary">{accept}</button>
      </footer>
    </form>
  </dialog.AlertDialog>
}

pub fn name_from(text: Str) -> Name? { Name.of(unicode.trim(text)) }

pub fn show_refusal(refusal: Refusal) { toasts.show(refusal.message, kind: :error, duration: 10s) }
