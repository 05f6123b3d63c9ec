// Which of the page's screens is showing.

pub table Screen | label: Str {
  index          | "Index"
  round          | "Round"
  basket         | "Basket"
  ledger         | "Ledger"
  months         | "Months"
}

pub var shown = Screen.index

pub fn show(screen: Screen) { @shown = screen }
