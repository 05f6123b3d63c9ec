// The forms for adding a seller, replacing one, and correcting a name.
import icons { Icon }
import widgets/toasts
import ../edits
import ../notebook
import ../rules/book { Place }
import ../rules/index
import ../rules/product { Product }
import ../rules/replacement { Newcomer }
import ../rules/stall { Sale }
import ../rules/typed
import ../rules/units { Measure }
import ./form { FormDialog, Gap, form_state, name_from }
import ./wording

pub view AddSellerButton(product: Product) {
  var is_open = false

  <button
    class="ghost small"
    aria-label="Add a seller of {product.name}"
    disabled={notebook.is_closed}
    on.click={@is_open = true}
  >
    <Icon name={icons.plus}/>"Seller"
  </button>
  if @is_open {
    <AddForm key={product.id} product={product} on.close={@is_open = false}/>
  }
}

view AddForm(product: Product, on.close) {
  var name = ""
  var measure = product.stalls.last()?.first_measure else Measure.heap
  live form = form_state(on.close: on.close())

  fn save() {
    seller = name_from(@name) else fail Gap.seller
    edits.add_seller(product.id, seller, @measure)
  }

  <FormDialog
    title="Add a seller of {product.name}"
    accept="Add seller"
    form={@form}
    on.accept={@form.submit(() => save())}
  >
    <p class="muted">
      "They join the round in {wording.week(notebook.week)}, and count in the index from their second price."
    </p>
    <NameField name={edit @name}/>
    <MeasureField measure={edit @measure}/>
  </FormDialog>
}

pub view ReplaceForm(place: Place, seller: Str, usual: Measure, has_price: Bool, on.close) {
  var name = ""
  var measure = usual
  var price = ""
  var weight = ""
  live form = form_state(on.close: on.close())

  fn save() {
    new_seller = name_from(@name) else fail Gap.seller
    newcomer = Newcomer {
      seller: new_seller,
      sale: Sale { price: typed.price(@price), measure: @measure },
      grams: if @weight.is_blank() { none } else { typed.grams(@weight) },
    }

    edits.replace_seller(place, newcomer)
    figure = index.points(notebook.links[notebook.week].level)
    toasts.show("{newcomer.seller} replaces {seller}. The index stays at {figure}.", kind: :success)
  }

  <FormDialog
    title="Replace {seller}"
    accept="Replace seller"
    form={@form}
    on.accept={@form.submit(() => save())}
  >
    <p class="muted">
      "The new seller's first price is only a starting point. However dear it is, the index won't move, and {seller}'s past prices stay in the book."
    </p>
    if not has_price {
      <p class="caution">
        "{seller} has no price this week. Log one first if they can be found, since anything that was filled in for them is never taken back once they've left."
      </p>
    }
    <NameField name={edit @name}/>
    <MeasureField measure={edit @measure}/>
    <label>"Price this week, in cedis" <input inputmode="decimal" value={edit @price}/></label>
    <label>"Weight in grams, if weighed" <input inputmode="decimal" value={edit @weight}/></label>
  </FormDialog>
}

pub view RenameForm(place: Place, seller: Str, on.close) {
  var name: Text = seller
  live form = form_state(on.close: on.close())

  fn save() {
    corrected = name_from(@name) else fail Gap.seller
    edits.rename_seller(place, corrected)
  }

  <FormDialog
    title="Correct the name"
    accept="Save name"
    form={@form}
    on.accept={@form.submit(() => save())}
  >
    <p class="muted">
      "If it's a different person, use Replace instead, or their prices will be compared with {seller}'s."
    </p>
    <NameField name={edit @name}/>
  </FormDialog>
}

view NameField(edit name: Text) {
  <label>"Seller's name" <input autofocus maxlength="40" value={edit @name}/></label>
}

view MeasureField(edit measure: Measure) {
  <label>
    "Sells by the"
    <select value={edit @measure}>
      for option in Measure.all { <option value={option.name}>{option.label}</option> }
    </select>
  </label>
}
