// Finds what's left in the browser of any saved book that couldn't be read.
import ./rules/book
import ./saving { saved_key }

// Returns the text of each unreadable book that the browser still has, from the oldest. At its next
// save, the slot moves one to a key that ends in ".unread", or ".unread.2" and so on.
pub fn texts() -> List<Text> {
  moved = Storage.keys(:unsent).filter(key => key.starts_with("{saved_key}.unread"))
  var found = moved.sorted_by(key => key.size).filter_map(key => Storage.get(:unsent, key))

  // While the slot holds changes that it couldn't save, it doesn't say if the stored text is bad.
  if (saving.is_unreadable or saving.has_failed)
      and Storage.get(:unsent, saved_key) is some(latest)
      and book.read(latest) is none {
    found.retain(text => text != latest)
    found.push(latest)
  }

  found
}
