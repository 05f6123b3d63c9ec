// Draws one stall's line in the round. What's typed, chosen or pressed there goes to entering.stet.
import ../notebook
import ../rules/book { Place }
import ../rules/product { Product }
import ../rules/quotes { Quote }
import ../rules/stall { Entry, Sale, Stall }
import ../rules/units { Measure }
import ./entering { entry_clerk }
import ./number_field { NumberField }
import ./refused_entries { RefusedInRow }
import ./seller_menu { SellerMenu }
import ./stall_price { Cautions, KiloPrice }
import ./use_for_others_button { UseForOthersButton }
import ./wording

pub view StallRow(product: Product, stall: Stall, quote: Quote?, clerk: entry_clerk) {
  live place = Place { product: product.id, stall: stall.id }
  live who = wording.stall(stall.seller, product.name)
  live entry = stall.entries.get(notebook.week)
  live sale = stall.sale_in(notebook.week)
  live last_sale = stall.sale_before(notebook.week).map(it => it.1)
  live measure = clerk.measure_of(stall)
  live is_due = not notebook.is_closed and notebook.needs.any(need => need.place == @place)

  <li class="stall" class.visited={@entry is not none} tabindex="-1">
    <h3>
      {stall.seller}
      if stall.is_leaving(notebook.week) { <span class="badge">"leaving"</span> }
    </h3>
    <span class="input price">
      <span>"GH₵"</span>
      <NumberField
        id={price_id(@place)}
        enterkeyhint="next"
        aria-label="Price of {@who}"
        placeholder={if @last_sale is some(last) { "was {last.price}" } else { "Price" }}
        saved={@sale.map(it => "{it.price}") else ""}
        on.enter={clerk.enter(stall, :price, value)}
        on.keydown.enter={focus_price_after(@place)}
      />
    </span>
    <select
      class="measure"
      aria-label="Measure of {@who}"
      disabled={notebook.is_closed}
      value={@measure}
      on.change={clerk.choose(stall, value)}
    >
      for option in Measure.all { <option value={option.name}>"per {option.label}"</option> }
    </select>
    <span class="input weight" class.due={@is_due}>
      <NumberField
        key={@measure}
        aria-label="Weight of {@who}"
        placeholder={if @is_due { "Weigh this" } else { "If weighed" }}
        saved={stall.weighed_in(@measure, notebook.week).map(it => "{it}") else ""}
        on.enter={clerk.enter(stall, :weight, value)}
      />
      <span>"g"</span>
    </span>
    <Shortcuts
      who={@who}
      entry={@entry}
      last_sale={@last_sale}
      on.log={clerk.take_shortcut(stall, value)}
    />
    <div class="result"><KiloPrice product={product} stall={stall} quote={quote}/></div>
    <div class="more"><SellerMenu product={product} stall={stall}/></div>
    <div class="remarks">
      <UseForOthersButton who={@who} place={@place} measure={@measure} chosen={clerk.chosen}/>
      <RefusedInRow seller={stall.seller} product={product.name}/>
      <Cautions product={product} stall={stall} measure={@measure}/>
    </div>
  </li>
}

// Most weeks, a stall takes one press. Pressing Away or None again rubs it out.
view Shortcuts(who: Str, entry: Entry?, last_sale: Sale?, on.log: Entry?) {
  <div class="segmented shortcuts" role="group" aria-label="Quick entry for {who}">
    <button
      aria-label="Same as last time: {who}"
      aria-pressed={last_sale is some(last) and entry == Entry.sold(last)}
      disabled={last_sale is none or notebook.is_closed}
      on.click={if last_sale is some(last) { on.log(:sold(last)) }}
    >
      "Same"
    </button>
    <button
      aria-label="Away: {who}"
      aria-pressed={entry == Entry.away}
      disabled={notebook.is_closed}
      on.click={on.log(toggled(entry, :away))}
    >
      "Away"
    </button>
    <button
      aria-label="None for sale: {who}"
      aria-pressed={entry == Entry.none_for_sale}
      disabled={notebook.is_closed}
      on.click={on.log(toggled(entry, :none_for_sale))}
    >
      "None"
    </button>
  </div>
}

fn toggled(entry: Entry?, pressed: Entry) -> Entry? {
  if entry == pressed { none } else { pressed }
}

fn price_id(place: Place) -> HtmlName { "price-{place.product}-{place.stall}" }

fn focus_price_after(place: Place) {
  places = notebook.current.products.flat_map(
    product => product.stalls_on_round(notebook.week)
      .map(stall => Place { product: product.id, stall: stall.id })
  )
  if places.get((places.find(place) else return) + 1) is some(next) { Window.focus(price_id(next)) }
}
