// The index for the chosen week, and how far it can be trusted.
import ../notebook
import ../rules/index { points }
import ../rules/moves { factor }
import ./wording

pub view Headline() {
  live level = notebook.links[notebook.week].level
  live by_weight = wording.percent(1.0, factor(@level))
  live by_tags = wording.percent(1.0, factor(notebook.unweighed_links[notebook.week].level))

  <div class="headline">
    <div>
      <h2>"Food index, {wording.week(notebook.week)}"</h2>
      <p class="reading"><strong class="figure index">"{points(@level)}"</strong><WeeklyChange/></p>
    </div>
    <div class="summary">
      if notebook.week == 0 {
        <p class="since">"Week 1 is the starting line, and is always 100."</p>
      } else {
        <p class="since">
          "Since week 1, food is "
          <b class="by-weight">{@by_weight}</b>
          " by weight. Price tags alone say "
          <b class="by-tags">{@by_tags}</b> "."
        </p>
      }
      <Coverage/>
    </div>
  </div>
}

pub view WeeklyChange() {
  if notebook.week > 0 {
    change =
      points(notebook.links[notebook.week].level) - points(notebook.links[notebook.week - 1].level)
    <span class="figure change {wording.tone(change.units)}">
      "{wording.signed(change)} on the week"
    </span>
  }
}

view Coverage() {
  counts = notebook.coverage

  <p class="coverage muted">
    "{counts.priced.with_noun("price")} logged, {counts.filled} filled in. "
    if notebook.is_closed {
      <span class="badge success">"Closed"</span>
    } else if counts.visited < counts.stalls {
      <span class="badge warning">
        "Provisional: {(counts.stalls - counts.visited).with_noun("stall")} not visited"
      </span>
    }
  </p>
}
