// "Use for the others", and what the page says after it's pressed.
import locale
import widgets/toasts
import ../notebook
import ../rules/book { Place }
import ../rules/sharing { Chosen, Neighbour, Report }
import ../rules/units { Measure }
import ./form { show_refusal }
import ./wording

// A press elsewhere saves the weight that's being typed, which can bring or take a button. The rows
// keep still until it's let go, or it would miss what it was aimed at. A release can go unheard.
pub action keep_rows_still() {
  restart if running

  await sleep(1s)
}

pub view ShareButton(who: Str, place: Place, measure: Measure, chosen: Chosen) {
  live is_offered = sharing.is_offered(notebook.current, place, measure, notebook.week, chosen)
  var is_shown = @is_offered

  task follow_offer {
    run while not keep_rows_still.running
    restart on @is_offered

    @is_shown = @is_offered
  }

  fn press() {
    report = notebook.share_weight(place, measure, chosen) catch refusal {
      return show_refusal(refusal)
    }

    toasts.show(account_of(report), duration: 15s)
  }

  if @is_shown {
    <div class="share">
      <button aria-label="Use for the others: {who}" disabled={not @is_offered} on.click={press()}>
        "Use for the others"
      </button>
    </div>
  }
}

fn account_of(report: Report) -> Text {
  takers = report.others.filter(it => it.outcome is :gets_it).map(it => "{it.seller}")

  // Another tab may have just weighed them all.
  names = if takers.is_empty() { "Nobody" } else { locale.list(takers) }
  given = "{names} got the weight of {wording.grams(report.grams)}."
  passed = report.others.filter_map(why_passed_over)
  if passed.is_empty() { given } else { "{given} Passed over: {passed.join(", ")}." }
}

fn why_passed_over(other: Neighbour) -> Text? {
  match other.outcome {
    :gets_it => none
    :has_weight => "{other.seller} (already has a weight this week)"
    :away => "{other.seller} (marked Away)"
    :none_for_sale => "{other.seller} (marked None)"
    :sells_by(measure) => "{other.seller} (sells by the {measure.label})"
  }
}
