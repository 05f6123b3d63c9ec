// What's done to the book as a whole: starting one, naming it, and backing it up.
import icons { Icon }
import widgets/dialog
import widgets/menus { Menu, MenuItem }
import ../edits
import ../rules/sample
import ../unreadable_books
import ./book_forms { BookForms, replacing_warning }
import ./downloads

pub view BookMenu() {
  <Menu class="ghost" aria-label="Book">
    view label() {
      <Icon name={icons.book_open}/><span class="wide-only">"Book"</span>
    }
    <MenuItem on.click={downloads.backup()}>"Download a backup"</MenuItem>
    <UnreadableItems/>
    <MenuItem on.click={book_forms.show(:open_backup)}>"Open a backup"</MenuItem>
    <MenuItem on.click={book_forms.show(:details)}>"Change the name or first day"</MenuItem>
    <MenuItem on.click={book_forms.show(:new_book)}>"Start a new book"</MenuItem>
    <MenuItem on.click={open_sample()}>"Open the sample"</MenuItem>
  </Menu>
  <BookForms/>
}

// It appears each time that the menu opens, and so looks in the browser's storage afresh.
view UnreadableItems() {
  var texts = unreadable_books.texts()

  for at, text in @texts key at {
    <MenuItem on.click={downloads.unreadable_book(text)}>
      if @texts.size == 1 {
        "Download the unreadable book"
      } else {
        "Download unreadable book {at + 1} of {@texts.size}"
      }
    </MenuItem>
  }
}

action open_sample() {
  skip if running

  if await dialog.confirm("Open the sample?", detail: replacing_warning(), accept: "Open it") {
    edits.open(sample.market())
  }
}
