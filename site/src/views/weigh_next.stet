// The measures that most need the scale, each with a field for what it weighed.
import icons { Icon }
import unicode
import widgets/toasts
import ../edits
import ../notebook
import ../rules/reweighing { Need }
import ../rules/typed
import ../rules/units { Week }
import ./closed_note { ClosedNote }
import ./form { show_refusal }
import ./refused_entries { field_of }
import ./wording { grams }

const shown_at_first = 5

// What's typed and not yet saved goes by its week and its row's title. So it outlasts a row that
// drops out of sight, and never passes to another seller, product or measure.
var unsaved = Map<(Week, Text), Text>()

pub view WeighNext() {
  var shows_all = false
  live needs = notebook.needs
  live shown = if @shows_all { @needs } else { @needs.first_items(shown_at_first).list() }

  <section class="sheet" aria-label="Weigh next" tabindex="-1">
    <header><h2>"Weigh next"</h2><Icon class="muted" name={icons.scale}/></header>
    if notebook.is_closed { <ClosedNote/> }
    if @needs.is_empty() {
      <p class="muted">"Nothing needs the scale this week."</p>
    }
    <ol key={notebook.week}>
      for need in @shown { <NeedRow need={need}/> }
    </ol>
    if @needs.size > shown_at_first {
      <button class="ghost" on.click={@shows_all = not @shows_all}>
        if @shows_all { "Show fewer" } else { "Show all {@needs.size}" }
      </button>
    }
  </section>
}

view NeedRow(need: Need) {
  var problem: Text? = none
  live title = "{need.seller}'s {need.measure.label} of {unicode.lower(need.product)}"
  live slot = (notebook.week, @title)
  live text = @unsaved.get(@slot) else ""

  fn save() {
    weight = typed.grams(@text) catch mistake {
      @problem = mistake.message
      return
    }

    message = "Saved {grams(weight)} for {@title}."
    saved = @slot
    edits.weigh(need.place, need.measure, weight) catch refusal { return show_refusal(refusal) }
    _ = @unsaved.swap_remove(saved)
    refused_entries.forget(field_of(need.seller, need.product, :weight))
    toasts.show(message, kind: :success)
  }

  <li>
    <h3>{@title}</h3>
    <p class="reason" class.urgent={need.reason is :no_weight | :neighbour_changed(_, _, _)}>
      {why(need)}
    </p>
    if not notebook.is_closed {
      <form on.submit={save()}>
        <span class="input">
          <input
            inputmode="decimal"
            aria-label="Weight of {@title}"
            placeholder="Weight"
            value={@text}
            on.input={@unsaved[@slot] = value}
          />
          <span>"g"</span>
        </span>
        <button aria-label="Save the weight of {@title}">"Save"</button>
      </form>
      if @problem is some(message) { <p class="problem" role="alert">{message}</p> }
    }
  </li>
}

pub fn why(need: Need) -> Text {
  match need.reason {
    :no_weight => "Never weighed, so there's no price by weight."
    :neighbour_changed(seller, before, now) => {
      "{seller}'s has gone from {grams(before)} to {grams(now)} since this one was weighed."
    }
    :only_borrowed => "Never weighed here. It borrows another stall's weight."
    :stale => "Last weighed {need.weeks} weeks ago."
  }
}
