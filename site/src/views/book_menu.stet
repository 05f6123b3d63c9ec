// What's done to the book as a whole: starting one, naming it, and backing it up.
import browser
import icons { Icon }
import json
import widgets/dialog
import widgets/menus { Menu, MenuItem }
import ../edits
import ../notebook
import ../rules/sample
import ../saving
import ../unreadable_books
import ./book_forms { DetailsForm, NewBookForm, OpenBackupDialog, replacing_warning }

type Form = new_book | details | open_backup

var form: Form? = none

pub view BookMenu() {
  <Menu class="ghost" aria-label="Book">
    view label() {
      <Icon name={icons.book_open}/><span class="wide-only">"Book"</span>
    }
    <MenuItem on.click={download_backup()}>"Download a backup"</MenuItem>
    <UnreadableItems/>
    <MenuItem on.click={@form = :open_backup}>"Open a backup"</MenuItem>
    <MenuItem on.click={@form = :details}>"Change the name or first day"</MenuItem>
    <MenuItem on.click={@form = :new_book}>"Start a new book"</MenuItem>
    <MenuItem on.click={open_sample()}>"Open the sample"</MenuItem>
  </Menu>
  match @form {
    some(:new_book) => <NewBookForm on.close={@form = none}/>
    some(:details) => <DetailsForm on.close={@form = none}/>
    some(:open_backup) => <OpenBackupDialog on.close={@form = none}/>
    none => {}
  }
}

// It appears each time that the menu opens, and so looks in the browser's storage afresh.
view UnreadableItems() {
  var texts = unreadable_books.texts()

  for at, text in @texts key at {
    <MenuItem on.click={download_unreadable(text)}>
      if @texts.size == 1 {
        "Download the unreadable book"
      } else {
        "Download unreadable book {at + 1} of {@texts.size}"
      }
    </MenuItem>
  }
}

pub view Notices() {
  if saving.has_failed {
    <p class="notice trouble" role="alert">
      if saving.is_overtaken {
        "This tab couldn't save your last changes, because another tab has changed the book. Download this tab's copy, then reload to see the saved book."
      } else {
        "This browser couldn't save your last change."
      }
      <button class="link" on.click={download_backup()}>"Download a backup now"</button>
    </p>
  }
  if saving.is_unreadable {
    <p class="notice trouble" role="alert">
      "The book that was saved here can't be read, so this is the sample."
      <button class="link" on.click={download_latest_unreadable()}>
        "Download it as it was saved"
      </button>
      <button class="link" on.click={@form = :open_backup}>"Open your backup"</button>
    </p>
  } else if notebook.current.is_sample {
    <p class="notice">
      "This is a sample, with made-up prices to play with."
      <button class="link" on.click={@form = :new_book}>"Start your own book"</button>
    </p>
  }
}

fn download_backup() {
  latest_day = notebook.current.day_of(notebook.current.last_week)
  Files.download(File([json.encode(notebook.current)], "round-book-{latest_day}.json"))
}

fn download_latest_unreadable() {
  if unreadable_books.texts().last() is some(text) { download_unreadable(text) }
}

fn download_unreadable(text: Str) { Files.download(File([text], "round-book-unreadable.json")) }

action open_sample() {
  skip if running

  if await dialog.confirm("Open the sample?", detail: replacing_warning(), accept: "Open it") {
    edits.open(sample.market())
  }
}
