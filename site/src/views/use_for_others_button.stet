// "Use for the others", and what the page says after it's pressed.
import locale
import widgets/toasts
import ../edits
import ../notebook
import ../rules/book { Place }
import ../rules/row_measures { Chosen }
import ../rules/units { Measure }
import ../rules/use_for_others { Outcome, Report }
import ./form { show_refusal }
import ./wording

pub view UseForOthersButton(who: Str, place: Place, measure: Measure, chosen: Chosen) {
  live is_offered =
    use_for_others.is_offered(notebook.current, place, measure, notebook.week, chosen)

  fn press() {
    report = edits.weigh_others(place, measure, chosen) catch refusal {
      return show_refusal(refusal)
    }

    toasts.show(account_of(report), duration: 15s)
  }

  if @is_offered {
    <div class="for-others">
      <button aria-label="Use for the others: {who}" on.click={press()}>
        "Use for the others"
      </button>
    </div>
  }
}

fn account_of(report: Report) -> Text {
  var sellers = Map<Outcome, List<Text>>()
  for other in report.others { sellers.get_or_insert(other.outcome, []).push(other.seller) }

  // Another tab may have just weighed them all.
  takers = locale.list(sellers.get(:gets_it) else ["Nobody"])
  given = "{takers} got the weight of {wording.grams(report.grams)}."
  var passed = List<Text>()
  for outcome, names in sellers {
    is_one = names.size == 1
    why = match outcome {
      :gets_it => continue
      :has_weight => "already {if is_one { "has" } else { "have" }} a weight this week"
      :away => "marked Away"
      :none_for_sale => "marked None"
      :sells_by(measure) => "{if is_one { "sells" } else { "sell" }} by the {measure.label}"
    }

    passed.push("{locale.list(names)} ({why})")
  }

  if passed.is_empty() { given } else { "{given} Passed over: {passed.join("; ")}." }
}
