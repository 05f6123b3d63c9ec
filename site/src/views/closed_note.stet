// What a screen says when it would take entries, but the week that's showing is closed.
import ../notebook
import ./wording

pub view ClosedNote() {
  <p class="closed muted">
    "Week {notebook.week + 1} is closed. To change it, reopen {wording.month(notebook.current.month_of(notebook.week))} on the Months screen."
  </p>
}
