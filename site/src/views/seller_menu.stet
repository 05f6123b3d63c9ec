// All that can be done about a seller, apart from logging her prices.
import icons { Icon }
import widgets/dialog
import widgets/menus { Menu, MenuItem }
import ../edits
import ../notebook
import ../rules/book { Place }
import ../rules/product { Product }
import ../rules/stall { Stall }
import ./form { show_refusal }
import ./seller_forms { RenameForm, ReplaceForm }
import ./wording

type Form = replace | rename

pub view SellerMenu(product: Product, stall: Stall) {
  var form: Form? = none
  live place = Place { product: product.id, stall: stall.id }

  // Sellers leave and come back in the latest week, so that the weeks before it stay as they were.
  live aside = if notebook.is_latest_week { "" } else { " (in the latest week)" }

  <Menu class="ghost icon" aria-label="More for {wording.stall(stall.seller, product.name)}">
    view label() { <Icon name={icons.ellipsis}/> }
    if stall.left is none {
      <MenuItem disabled={not notebook.is_latest_week} on.click={@form = :replace}>
        "Replace{@aside}"
      </MenuItem>
      <MenuItem disabled={not notebook.is_latest_week} on.click={edits.stop_visiting(@place)}>
        "Stop visiting{@aside}"
      </MenuItem>
    } else {
      <MenuItem on.click={edits.put_back(@place)}>"Put back on the round{@aside}"</MenuItem>
    }
    <MenuItem on.click={@form = :rename}>"Correct the name"</MenuItem>
    <MenuItem class="danger" on.click={delete(@place, stall)}>"Delete from the book"</MenuItem>
  </Menu>
  match @form {
    some(:replace) => <ReplaceForm
      key={stall.id}
      place={@place}
      seller={stall.seller}
      usual={stall.measure_in(notebook.week)}
      has_price={stall.sale_in(notebook.week) is not none}
      on.close={@form = none}
    />
    some(:rename) => <RenameForm
      key={stall.id}
      place={@place}
      seller={stall.seller}
      on.close={@form = none}
    />
    none => {}
  }
}

action delete(place: Place, stall: Stall) {
  skip if running

  if notebook.current.has_reported(stall) { return show_refusal(:seller_is_reported) }
  detail = "Their prices and weighings go too, which can change past weeks of the index. To keep those, stop visiting instead."
  if await dialog.confirm(
    "Delete {stall.seller}?",
    detail: detail,
    accept: "Delete",
    is_destructive: true,
  ) {
    edits.delete_seller(place) catch refusal { show_refusal(refusal) }
  }
}
