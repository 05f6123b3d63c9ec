// The files that the page hands out, and what they're called.
import browser
import json
import ../notebook

pub fn backup() {
  send_dated("round-book", "json", json.encode(notebook.current))
}

pub fn spreadsheet(what: Str, text: Str) { send_dated(what, "csv", text) }

pub fn unreadable_book(text: Str) { Files.download(File([text], "round-book-unreadable.json")) }

fn send_dated(what: Str, extension: Str, text: Str) {
  latest_day = notebook.current.day_of(notebook.current.last_week)
  Files.download(File([text], "{what}-{latest_day}.{extension}"))
}
