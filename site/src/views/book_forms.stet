// The forms for starting a book, renaming it, and opening a backup.
import locale
import time
import uploads
import widgets/dialog
import widgets/toasts
import ../edits
import ../notebook
import ../rules/book { Book, FirstDay }
import ../rules/product { Product }
import ../rules/sample
import ../rules/units { Name }
import ../screens
import ./form { FormDialog, Gap, form_state, name_from }

pub type BookForm = new_book | details | open_backup

// The Book menu and the notices both open these.
var shown: BookForm? = none

pub fn show(form: BookForm) { @shown = form }

pub view BookForms() {
  match @shown {
    some(:new_book) => <NewBookForm on.close={@shown = none}/>
    some(:details) => <DetailsForm on.close={@shown = none}/>
    some(:open_backup) => <OpenBackupDialog on.close={@shown = none}/>
    none => {}
  }
}

pub fn replacing_warning() -> Text {
  if notebook.current.is_sample {
    return "It takes the place of the sample, and of any changes to that."
  }

  "It takes the place of your book for {notebook.current.market}. Undo works only until this page is closed or reloaded, so download a backup first."
}

data Details { market: Text, first_day: time.Date? }

fn Details.checked(self) -> (Name, FirstDay) {
  market = name_from(@market) else fail Gap.market
  (market, FirstDay.of(@first_day else fail Gap.first_day) else fail Gap.first_day)
}

view DetailFields(edit details: Details) {
  <label>"Market" <input autofocus maxlength="60" value={edit @details.market}/></label>
  <label>"Day of the first round" <input type="date" value={edit @details.first_day}/></label>
}

view NewBookForm(on.close) {
  var details = Details { market: "", first_day: locale.local_date(Clock.now()) }
  var has_usual_basket = true
  live form = form_state(on.close: on.close())

  fn save() {
    (market, first_day) = @details.checked()
    usual = sample.market().products.map(product => Product { ..product, stalls: [] })
    edits.open(Book { market, first_day, products: if @has_usual_basket { usual } else { [] } })
    screens.show(:round)
  }

  <FormDialog
    title="Start a new book"
    accept="Start the book"
    form={@form}
    on.accept={@form.submit(() => save())}
  >
    <p class="muted">{replacing_warning()}</p>
    <DetailFields details={edit @details}/>
    <label>
      <input type="checkbox" checked={edit @has_usual_basket}/>"Begin with the sample's products"
    </label>
  </FormDialog>
}

view DetailsForm(on.close) {
  var details = Details { market: notebook.current.market, first_day: notebook.current.first_day }
  live form = form_state(on.close: on.close())

  fn save() {
    (market, first_day) = @details.checked()
    edits.describe(market, first_day)
  }

  <FormDialog title="This book" accept="Save" form={@form} on.accept={@form.submit(() => save())}>
    <DetailFields details={edit @details}/>
  </FormDialog>
}

view OpenBackupDialog(on.close) {
  var is_refused = false

  action open(file: File) {
    restart if running

    opened = book.read(await Files.read_text(file) else "") else {
      @is_refused = true
      return
    }

    edits.open(opened)
    toasts.show("Opened the book for {opened.market}.", kind: :success)
    await on.close()
  }

  <dialog.Dialog aria-label="Open a backup" on.close={on.close()}>
    <form>
      <h2>"Open a backup"</h2>
      <p class="muted">{replacing_warning()}</p>
      if @is_refused {
        <p class="problem" role="alert">
          "That isn't a round book's backup, or it's damaged. Nothing was changed."
        </p>
      }
      <footer>
        <button type="button" on.click={on.close()}>"Cancel"</button>
        <uploads.FileButton
          class="primary"
          accept=".json"
          multiple={false}
          on.files={for file in value { open(file) }}
        >
          "Choose a file"
        </uploads.FileButton>
      </footer>
    </form>
  </dialog.Dialog>
}
