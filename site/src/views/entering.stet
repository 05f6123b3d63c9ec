// What becomes of everything that's entered in a product's rows: it's read and written in the book,
// or else kept in refused_entries.stet. number_field.stet decides when typed text gets here.
import ../edits
import ../notebook
import ../rules/book { Place, Refusal }
import ../rules/product { Product }
import ../rules/row_measures { Chosen, row_measure }
import ../rules/stall { Entry, Sale, Stall }
import ../rules/typed
import ../rules/units { Grams, Measure }
import ./form { show_refusal }
import ./refused_entries { Amount, field_of }

// It's for the week that's showing, so a view that has one needs a `key` that has the week.
pub helper entry_clerk(product: Product) {
  // A measure that's chosen before its price has nowhere to be saved yet.
  pub var chosen: Chosen = Map()
  live ids = product.stalls_on_round(notebook.week).map(stall => stall.id)

  // A choice goes with its row, since a deleted seller's id can be given to the next one.
  task forget_those_gone {
    restart on @ids

    @chosen.retain((id, _) => @ids.has(id))
  }

  pub fn measure_of(stall: Stall) -> Measure { row_measure(stall, notebook.week, @chosen) }

  pub fn enter(stall: Stall, amount: Amount, text: Str) {
    field = field_of(stall.seller, product.name, amount)
    refused_entries.forget(field)
    (if amount is :price {
      enter_price(stall, text)
    } else {
      enter_weight(stall, text)
    }) catch problem {
      match problem {
        typed.Mistake(mistake) => refused_entries.add(field, text, mistake.message)
        Refusal(refusal) => {
          show_refusal(refusal)
          if not text.is_blank() { refused_entries.add(field, text, refusal.message) }
        }
      }
    }
  }

  // This is for Same, Away and None.
  pub fn take_shortcut(stall: Stall, entry: Entry?) {
    refused_entries.forget_if_seen(field_of(stall.seller, product.name, :price))
    log(stall, entry) catch refusal { show_refusal(refusal) }
  }

  pub fn choose(stall: Stall, measure: Measure) {
    if stall.sale_in(notebook.week) is some(sale) {
      log(stall, :sold(Sale { ..sale, measure })) catch refusal { show_refusal(refusal) }
    } else {
      @chosen[stall.id] = measure
    }
  }

  fn enter_price(stall: Stall, text: Str) {
    if text.is_blank() {
      // That rubs out a price, but not an Away or a None.
      has_price = stall.sale_in(notebook.week) is not none
      return log(stall, if has_price { none } else { stall.entries.get(notebook.week) })
    }

    log(stall, :sold(Sale { price: typed.price(text), measure: measure_of(stall) }))
  }

  fn enter_weight(stall: Stall, text: Str) {
    grams: Grams? = if text.is_blank() { none } else { typed.grams(text) }
    edits.weigh(place_of(stall), measure_of(stall), grams)
  }

  fn log(stall: Stall, entry: Entry?) {
    // Rubbing out a price leaves its measure showing.
    if entry is not some(:sold(_)) { @chosen[stall.id] = measure_of(stall) }
    edits.log(place_of(stall), entry)
  }

  fn place_of(stall: Stall) -> Place { Place { product: product.id, stall: stall.id } }
}
