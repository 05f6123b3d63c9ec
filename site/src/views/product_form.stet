// Adding a product to the basket, changing one, and deleting one.
import icons { Icon }
import widgets/dialog
import ../edits
import ../notebook
import ../rules/book { Refusal }
import ../rules/product { Picture, Product, Spending }
import ../rules/units { Week }
import ./form { FormDialog, Gap, form_state, name_from }
import ./wording

pub view AddProductButton() {
  var is_open = false

  <button on.click={@is_open = true}><Icon name={icons.plus}/>"Add a product"</button>
  if @is_open {
    <ProductForm key="new" product={none} on.close={@is_open = false}/>
  }
}

pub view EditProductButton(product: Product) {
  var is_open = false

  <button class="ghost icon small" aria-label="Edit {product.name}" on.click={@is_open = true}>
    <Icon name={icons.pencil}/>
  </button>
  if @is_open {
    <ProductForm key={product.id} product={product} on.close={@is_open = false}/>
  }
}

view ProductForm(product: read Product?, on.close) {
  var name: Text = product?.name else ""
  var spending = product.map(it => "{it.spending}") else ""
  var spending_at_first = product?.spending
  var covers_open_weeks = false
  var picture = product?.picture else Picture.basket
  live form = form_state(on.close: on.close())

  fn save() {
    valid_name = name_from(@name) else fail Gap.product
    amount = Spending.of(@spending.trim().to_int() else 0) else fail Gap.spending
    if product is some(existing) {
      is_new = amount != @spending_at_first or @covers_open_weeks
      edits.edit_product(existing.id, valid_name, @picture, if is_new { amount } else { none })
    } else {
      edits.add_product(valid_name, @picture, amount)
    }
  }

  action delete(existing: Product) {
    skip if running

    if existing.stalls.any(stall => notebook.current.has_reported(stall)) {
      return @form.refuse(Refusal.product_is_reported.message)
    }

    detail = "All its prices and weighings go too, and past weeks of the index are worked out again without them."
    if await dialog.confirm(
      "Delete {existing.name}?",
      detail: detail,
      accept: "Delete",
      is_destructive: true,
    ) {
      edits.delete_product(existing.id) catch refusal { @form.refuse(refusal.message) }
    }
  }

  <FormDialog
    title={if product is none { "Add a product" } else { "Edit the product" }}
    accept="Save product"
    form={@form}
    on.accept={@form.submit(() => save())}
  >
    <label>
      "Name" <input autofocus maxlength="40" placeholder="Tomatoes" value={edit @name}/>
    </label>
    <label>
      "A household's weekly spending, in cedis"
      <input
        inputmode="numeric"
        placeholder="50"
        aria-describedby="spending-hint"
        value={edit @spending}
      />
      <small id="spending-hint" aria-hidden="true">
        "This sets its share of the basket. A new amount applies from {wording.week(notebook.current.open_from)}, and a rough one will do."
      </small>
    </label>
    if product is some(existing) {
      <ReopenedSpending product={existing} is_covered={edit @covers_open_weeks}/>
    }
    <fieldset class="pictures">
      <legend>"Picture"</legend>
      for choice in Picture.all {
        <button
          type="button"
          class="ghost"
          aria-label={choice.label}
          aria-pressed={choice == @picture}
          on.click={@picture = choice}
        >
          {choice.emoji}
        </button>
      }
    </fieldset>
    if product is some(existing) {
      <p>
        <button type="button" class="link danger" on.click={delete(existing)}>
          "Delete this product"
        </button>
      </p>
    }
  </FormDialog>
}

// Reopened weeks keep their spending. Typing can't give them the one that's in the field already.
view ReopenedSpending(product: Product, edit is_covered: Bool) {
  first = notebook.current.open_from
  week = List
      .filled_by(notebook.current.last_week + 1, when => Week(when))
      .first_where(when => when >= first and product.spending_in(when) != product.spending)
    else return

  <p class="muted">
    "It's GH₵{product.spending_in(week)} in {wording.week(week)}, which was reopened. That stays until you change it."
  </p>
  <label>
    <input type="checkbox" checked={edit @is_covered}/>"Use the amount above in every open week"
  </label>
}
