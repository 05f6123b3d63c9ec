// The basket: each product's share, and how each of its sellers' prices by weight have run.
import ../notebook
import ../rules/product { Product }
import ../rules/quotes
import ../rules/stall { Stall }
import ./product_chart { ProductChart }
import ./product_form { AddProductButton, EditProductButton }
import ./seller_menu { SellerMenu }
import ./stall_price { FilledMark }
import ./wording { cedis }

pub view BasketScreen() {
  <div class="intro">
    <p class="muted">
      "Each line is one seller's price for a kilo, in cedis. Hollow dots on a dashed line are filled in. The index takes no notice of the gap between two lines."
    </p>
    <AddProductButton/>
  </div>
  <div class="products">
    for at, product in notebook.current.products {
      <ProductCard product={product} levels={quotes.levels_of(notebook.links, at)}/>
    }
  </div>
}

view ProductCard(product: Product, levels: List<Int>) {
  <section class="sheet" aria-label={product.name}>
    <header>
      <h2><span aria-hidden="true">"{product.picture.emoji} "</span>{product.name}</h2>
      <div class="row">
        <span class="share muted">
          if notebook.current.basket_share(product, notebook.week) is some(share) {
            "{share.to_fixed(1)}% of the basket"
          } else {
            "Not in the basket yet"
          }
        </span>
        <EditProductButton product={product}/>
      </div>
    </header>
    <ProductChart product={product} levels={levels}/>
    <ul>
      for position, stall in product.stalls {
        quote = quotes.quote(product, position, notebook.week, levels)
        <li class="seller seller-{position % 6}">
          <p class="who"><b>{stall.seller}</b> " " <span class="muted">{tenure(stall)}</span></p>
          <p class="figure now">
            if quote is some(found) and found.per_kilo() is some(price) {
              if found.is_filled() { <FilledMark/> " " }
              {cedis(price)}
            } else if quote is not none {
              <span class="muted">"not weighed"</span>
            }
          </p>
          <SellerMenu product={product} stall={stall}/>
        </li>
      }
    </ul>
  </section>
}

fn tenure(stall: Stall) -> Text {
  var spells = List<Text>(), from: Int = stall.joined
  for absence in stall.absences {
    if spell(from, absence.left) is some(text) { spells.push(text) }
    from = absence.back
  }

  if spell(from, stall.left) is some(text) { spells.push(text) }
  if spells.is_empty() { "never visited" } else { spells.join(", then ") }
}

fn spell(from: Int, until: Int?) -> Text? {
  left = until else return "since {wording.week(from)}"
  if left <= from { return none }
  if left == from + 1 { "week {left} only" } else { "weeks {from + 1} to {left}" }
}
