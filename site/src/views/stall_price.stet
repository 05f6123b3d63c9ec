// What the book makes of a stall's entry: its price by weight, and anything that looks amiss.
import ../edits
import ../notebook
import ../rules/book { Place }
import ../rules/matching
import ../rules/moves
import ../rules/product { Product, Weight }
import ../rules/quotes { Quote }
import ../rules/stall { Stall }
import ../rules/units { Measure }
import ./form { show_refusal }
import ./wording { cedis, grams }

// A price that's multiplied or divided by more than this may be a slip of the finger.
const suspicious_factor = 1.6

// Returns what her price by weight has been multiplied by since the sale that she's compared with.
fn factor_of(product: Product, stall: Stall) -> F64? {
  found = try matching.compare(product, stall, notebook.week)
  moves.factor(moves.of_seller(found, 0).total())
}

pub view KiloPrice(product: Product, stall: Stall, quote: Quote?) {
  if quote is none { <p class="kilo muted">"No price yet"</p> }

  found = quote else return

  <p class="kilo" class.filled={found.is_filled()}>
    <b class="figure">
      if found.per_kilo() is some(price) {
        "{cedis(price)} a kilo"
      } else {
        "{cedis(found.sale.price)} per {found.sale.measure.label}"
      }
    </b>
    if found.is_filled() { " " <FilledMark/> }
    if factor_of(product, stall) is some(factor) and wording.tenths_of_percent(1.0, factor) != 0 {
      " "
      <span class="figure {wording.tone(wording.tenths_of_percent(1.0, factor))}">
        {wording.percent(1.0, factor)}
      </span>
    }
  </p>
  <p class="basis">
    if found.filled_from is some(week) {
      "Carried on from {wording.week(week)}"
    } else {
      {basis(product, found.weight)}
    }
  </p>
}

pub view FilledMark() { <span class="badge warning filled-mark">"filled in"</span> }

fn basis(product: Product, weight: Weight?) -> Text {
  used = weight else return "Not weighed yet"
  if used.is_borrowed {
    return "{grams(used.grams)}, borrowed from {product.stalls[used.weighed_at].seller}"
  }

  "{grams(used.grams)}, weighed {if used.week == notebook.week { "this week" } else { "in {wording.week(used.week)}" }}"
}

pub view Cautions(product: Product, stall: Stall, measure: Measure) {
  place = Place { product: product.id, stall: stall.id }

  if factor_of(product, stall) is some(factor) and max(factor, 1.0 / factor) > suspicious_factor {
    <p class="caution">"That's a big change from last time. Check the price and the weight."</p>
  }
  for other in Measure.all if other != measure {
    weight = stall.weighed_in(other, notebook.week) else continue
    <p class="caution">
      "This week's {grams(weight)} was for the {other.label}, so it isn't used for the {measure.label}. "
      if not notebook.is_closed {
        <button
          class="link"
          on.click={edits.weigh(place, other, none) catch refusal { show_refusal(refusal) }}
        >
          "Rub it out"
        </button>
      }
    </p>
  }
}
