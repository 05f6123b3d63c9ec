// Why the index moved, this week or since the start, by cause and by product.
import ../notebook
import ../rules/attribution { Cause, Split }
import ../rules/moves { factor }
import ../rules/units { Week }
import ./story
import ./wording { signed, tone }

// `at` is the product's position in the book.
data Mover { key at: Size, split: Split }

pub view Explanation() {
  var is_since_start = false
  live from: Week = if @is_since_start { 0 } else { max(notebook.week - 1, 0) }
  live splits = attribution.between(notebook.links, @from, notebook.week)
  live movers = List
    .filled_by(@splits.size, at => Mover { at, split: @splits[at] })
    .filter(
      it => notebook.current.products[it.at].stalls.any(stall => stall.joined <= notebook.week)
    )
    .sorted_by(it => -it.split.total().abs().units)
  live reach = reach_of(@splits)

  <section class="sheet" aria-label="Why it moved">
    <header>
      <h2>"Why it moved"</h2>
      <div class="segmented" role="group" aria-label="Period">
        <button aria-pressed={not @is_since_start} on.click={@is_since_start = false}>
          "This week"
        </button>
        <button aria-pressed={@is_since_start} on.click={@is_since_start = true}>
          "Since week 1"
        </button>
      </div>
    </header>
    if notebook.week == 0 {
      <p class="muted">"There's nothing to compare week 1 with. Movements begin in week 2."</p>
    } else {
      <Causes total={attribution.sum(@splits)}/>
      <ol class="movers">
        for mover in @movers {
          <MoverRow mover={mover} reach={@reach} is_since_start={@is_since_start}/>
        }
      </ol>
    }
  </section>
}

view Causes(total: Split) {
  <dl class="causes">
    for cause in Cause.all {
      <div class="cause-{cause.name}">
        <dt>{cause.label}</dt>
        <dd class="figure">{signed(total.part(cause))}</dd>
      </div>
    }
    <div class="all"><dt>"Points in all"</dt><dd class="figure">{signed(total.total())}</dd></div>
  </dl>
}

view MoverRow(mover: Mover, reach: Reach, is_since_start: Bool) {
  product = notebook.current.products.get(mover.at) else return

  <li>
    <h3><span aria-hidden="true">{product.picture.emoji}</span>{product.name}</h3>
    <Bar split={mover.split} reach={reach}/>
    <b class="figure points {tone(mover.split.total().units)}">{signed(mover.split.total())}</b>
    <p class="story">
      if is_since_start { {so_far(mover.at)} } else { {this_week(mover.at)} }
    </p>
  </li>
}

fn this_week(at: Size) -> Text {
  var sentences = story.of(notebook.current.products[at], notebook.week)
  if notebook.links[notebook.week].strands[at].own is none {
    sentences.push("With no seller to compare, it follows the rest of the basket.")
  }

  if sentences.is_empty() { "No change at any stall." } else { sentences.join(" ") }
}

// A product's level follows the basket before its first price too, so it's measured from that.
fn so_far(at: Size) -> Text {
  stalls = notebook.current.products[at].stalls
  for first in 0..=notebook.week {
    if stalls.all(stall => stall.sale_in(first) is none) { continue }
    change =
      notebook.links[notebook.week].strands[at].level - notebook.links[first].strands[at].level
    is_filled = stalls.all(stall => stall.sale_in(notebook.week) is none)
    mark = if is_filled { ", going by filled-in prices" } else { "" }
    return "{wording.percent(1.0, factor(change))} since {wording.week(first)}{mark}."
  }

  "It has no price yet."
}

// How far the longest bars go on each side of zero, in hundredths of a point.
data Reach { down: Int, up: Int }

fn reach_of(splits: [Split]) -> Reach {
  Reach {
    down: splits.map(split => Cause.all.sum(cause => max(0, -split.part(cause).units))).max()
      else 0,
    up: splits.map(split => Cause.all.sum(cause => max(0, split.part(cause).units))).max() else 0,
  }
}

fn Reach.percent(self, hundredths: Int) -> F64 {
  (100.0 * F64(hundredths) / F64(max(@down + @up, 1))).round_to(1)
}

// The causes are stacked outward from zero, so each starts past the earlier ones on its side.
fn left_end(split: Split, cause: Cause) -> Int {
  part = split.part(cause).units
  earlier = Cause.all[..Int(cause)].map(other => split.part(other).units)
  earlier.filter(other => other.sign() == part.sign()).sum() + min(part, 0)
}

view Bar(split: Split, reach: Reach) {
  parts = Cause.all.filter(cause => split.part(cause) != 0)
  label = parts.map(cause => "{cause.label} {signed(split.part(cause))}").join(", ")

  <svg class="bar" role="img" aria-label={if parts.is_empty() { "No movement" } else { label }}>
    for cause in parts {
      <rect
        class="cause-{cause.name}"
        x="{reach.percent(reach.down + left_end(split, cause))}%"
        width="{reach.percent(split.part(cause).units.abs())}%"
        y="3"
        height="14"
        rx="2"
      />
    }
    <line x1="{reach.percent(reach.down)}%" x2="{reach.percent(reach.down)}%" y1="0" y2="20"/>
  </svg>
}
