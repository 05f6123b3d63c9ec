// The prices and weights that were typed on the round and weren't saved. The press that leaves a
// field can take its row out of sight, so they're kept here, and told of above the screen when it
// does.
import ../notebook
import ../rules/units { Week }
import ../screens
import ./wording

pub type Amount = price | weight

// `who` names the stall, since its id can pass to another seller, or to one in another book.
pub type Field { week: Week, who: Text, amount: Amount }

// Names a stall's price or weight in the week that's showing.
pub fn field_of(seller: Str, product: Str, amount: Amount) -> Field {
  Field { week: notebook.week, who: wording.stall(seller, product), amount }
}

// It's seen once another press, of a key, the mouse or a finger, follows the one that brought it.
data Refused { text: Text, why: Text, is_seen: Bool = false }

var refused = Map<Field, Refused>()

pub fn add(field: Field, text: Str, why: Str) {
  @refused[field] = Refused { text: text.trim(), why }
  see_at_next_press()
}

action see_at_next_press() {
  restart if running

  await Window.wait_for(["mousedown", "keydown"])
  for _, edit entry in @refused { entry.is_seen = true }
}

pub fn forget(field: Field) { @refused.retain((other, _) => other != field) }

// The press that brings a refusal mustn't take it away again before she has read it.
pub fn forget_if_seen(field: Field) {
  if @refused.get(field)?.is_seen == true { forget(field) }
}

pub view RefusedInRow(seller: Str, product: Str) {
  for amount in Amount.all {
    entry = @refused.get(field_of(seller, product, amount)) else continue
    <p class="problem" role="alert">"“{entry.text}” wasn't saved. {entry.why}"</p>
  }
}

pub view RefusedElsewhere() {
  for field, entry in @refused if not has_row_showing(field) {
    what = "“{entry.text}” wasn't saved for {field.who} in {wording.week(field.week)}"
    <div class="refused">
      <p class="problem" role="alert">"{what}. {entry.why}"</p>
      <button class="link" aria-label="Dismiss: {what}" on.click={forget(field)}>"Dismiss"</button>
    </div>
  }
}

fn has_row_showing(field: Field) -> Bool {
  screens.shown is :round
    and field.week == notebook.week
    and notebook.current.products.any(
      product => product.stalls_on_round(field.week)
        .any(stall => wording.stall(stall.seller, product.name) == field.who)
    )
}
