// Every price in the book, to search, sort and download.
import icons { Icon }
import locale
import extra/data_table { DataTable, FilterOption, column }
import ../notebook
import ../rules/ledger { Line }
import ../rules/spreadsheets
import ../rules/units { Cedis }
import ./downloads
import ./stall_price { FilledMark }
import ./wording { cedis }

pub view LedgerScreen() {
  live columns = [
    column("seller", "Seller"),
    column("product", "Product", filter: true, cell_class: "card-top"),
    column("week", "Week"),
    column("date", "Date", cell_class: "wide-only"),
    column("measure", "Measure", filter: true),
    column("price", "Price"),
    column("grams", "Weight"),
    column("per_kilo", "A kilo"),
    column(
      "source",
      "Source",
      options: [
        FilterOption { value: "logged", label: "Logged" },
        FilterOption { value: "filled_in", label: "Filled in" },
      ],
      hidden: true,
    ),
  ]
  live lines = ledger.lines(notebook.current, notebook.links)
  live table = data_table.table(@lines, id_of, @columns, default_sort: "-week")

  <section class="sheet" aria-label="Ledger">
    <header>
      <h2>"Every price in the book"</h2>
      <div class="row">
        <button
          on.click={downloads.spreadsheet("prices", spreadsheets.prices_csv(notebook.current))}
        >
          <Icon name={icons.download}/>"Prices as CSV"
        </button>
        <button on.click={downloads.spreadsheet("index", spreadsheets.index_csv(notebook.current))}>
          <Icon name={icons.download}/>"Index as CSV"
        </button>
      </div>
    </header>
    <DataTable table={@table} label="Prices" empty="No prices have been logged yet.">
      view cell(line, field) {
        match field {
          "price" => <Amount line={line} amount={line.price}/>
          "per_kilo" => if line.per_kilo is some(price) { <Amount line={line} amount={price}/> }
          "grams" => <Weight line={line}/>
          "date" => "{locale.date(line.date)}"
          else => "{@table.cell_text(line, field)}"
        }
      }
    </DataTable>
  </section>
}

fn id_of(line: Line) -> Text { "{line.week}\n{line.product}\n{line.seller}" }

// Each amount carries its own mark, since any other column can be hidden.
view Amount(line: Line, amount: Cedis) {
  if line.source is :filled_in { <FilledMark/> " " }
  {cedis(amount)}
}

view Weight(line: Line) {
  if line.weighed_at is some(lender) and lender != line.seller {
    <small class="muted">"borrowed "</small>
  }
  if line.grams is some(weight) {
    {wording.grams(weight)}
  } else {
    <span class="muted">"not weighed"</span>
  }
}
