// What's said above every screen about the book itself: that it isn't saved, can't be read, or is
// the sample.
import ../notebook
import ../saving
import ../unreadable_books
import ./book_forms
import ./downloads

pub view Notices() {
  if saving.has_failed {
    <p class="notice trouble" role="alert">
      if saving.is_overtaken {
        "This tab couldn't save your last changes, because another tab has changed the book. Download this tab's copy, then reload to see the saved book."
      } else {
        "This browser couldn't save your last change."
      }
      <button class="link" on.click={downloads.backup()}>"Download a backup now"</button>
    </p>
  }
  if saving.is_unreadable {
    <p class="notice trouble" role="alert">
      "The book that was saved here can't be read, so this is the sample."
      <button class="link" on.click={download_latest_unreadable()}>
        "Download it as it was saved"
      </button>
      <button class="link" on.click={book_forms.show(:open_backup)}>"Open your backup"</button>
    </p>
  } else if notebook.current.is_sample {
    <p class="notice">
      "This is a sample, with made-up prices to play with."
      <button class="link" on.click={book_forms.show(:new_book)}>"Start your own book"</button>
    </p>
  }
}

fn download_latest_unreadable() {
  if unreadable_books.texts().last() is some(text) { downloads.unreadable_book(text) }
}
