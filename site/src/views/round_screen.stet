// The week's round: every stall to be visited, grouped by product.
import ../edits
import ../notebook
import ../rules/index
import ../rules/product { Product }
import ../rules/quotes
import ./closed_note { ClosedNote }
import ./entering { entry_clerk }
import ./form { show_refusal }
import ./headline { WeeklyChange }
import ./product_form { AddProductButton, EditProductButton }
import ./seller_forms { AddSellerButton }
import ./stall_row { StallRow }
import ./wording

pub view RoundScreen() {
  <div class="round">
    if notebook.is_closed { <ClosedNote/> }
    if notebook.coverage.stalls > 0 {
      <Progress/>
    } else {
      <p class="muted">
        "Set up your round: the products in the basket, and the sellers that you'll visit for each."
      </p>
    }
    for at, product in notebook.current.products {
      <ProductSheet product={product} levels={quotes.levels_of(notebook.links, at)}/>
    }
    <div><AddProductButton/></div>
  </div>
}

view Progress() {
  counts = notebook.coverage

  <div class="progress">
    <label>
      <span class="visited">"{counts.visited} of {counts.stalls.with_noun("stall")} visited"</span>
      <progress max={max(counts.stalls, 1)} value={counts.visited}></progress>
    </label>
    <p>
      if counts.visited < counts.stalls and not notebook.is_closed {
        "Index so far "
      } else {
        "Index "
      }
      <b class="figure index">"{index.points(notebook.links[notebook.week].level)}"</b>
      " "
      <WeeklyChange/>
    </p>
  </div>
}

view ProductSheet(product: Product, levels: List<Int>) {
  live stalls = product.stalls_on_round(notebook.week)

  <section class="sheet" aria-label={product.name}>
    <header>
      <h2><span aria-hidden="true">"{product.picture.emoji} "</span>{product.name}</h2>
      <div class="row">
        if not notebook.is_closed and @stalls.any(stall => not stall.entries.has(notebook.week)) {
          <button
            class="ghost small"
            aria-label="Mark out of season: {product.name}"
            on.click={edits.log_out_of_season(product.id) catch refusal { show_refusal(refusal) }}
          >
            "Mark out of season"
          </button>
        }
        <AddSellerButton product={product}/>
        <EditProductButton product={product}/>
      </div>
    </header>
    if @stalls.is_empty() {
      <p class="muted">
        "No sellers in {wording.week(notebook.week)}."
        if not notebook.is_closed { " Add one to log a price." }
      </p>
    }
    // What's half typed when another tab closes the week mustn't stay in its field.
    <StallList key={(notebook.week, notebook.is_closed)} product={product} levels={levels}/>
  </section>
}

view StallList(product: Product, levels: List<Int>) {
  live clerk = entry_clerk(product)

  <ul>
    for position, stall in product.stalls if stall.is_on_round(notebook.week) {
      <StallRow
        product={product}
        stall={stall}
        quote={quotes.quote(product, position, notebook.week, levels)}
        clerk={@clerk}
      />
    }
  </ul>
}
