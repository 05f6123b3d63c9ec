// Draws the measure that has shrunk the most as a pile, with outlines for what has gone from it.
import ../notebook
import ../rules/product { Picture }
import ../rules/shrinkage { Reading, Shrinkage }
import ./wording { cedis, grams }

const pile_width = 6

data Spot { x: F64, y: F64 }

// The places in the pile, from the bottom up, each a little out of line as real fruit is.
const spots: List<Spot> = pile()

fn pile() -> List<Spot> {
  var found = List<Spot>()
  for row in 0..pile_width {
    for column in 0..pile_width - row {
      nudge = F64(found.size * 7 % 5 - 2) * 0.6
      found.push(Spot { x: 60.0 + F64(column * 36 + row * 18) + nudge, y: 178.0 - F64(row * 31) })
    }
  }

  found
}

pub view ShrinkingHeap() {
  live worst = shrinkage.greatest(notebook.current, notebook.week)

  <section class="sheet shrinkage" aria-label="The measure that has shrunk the most">
    if @worst is some(found) {
      <Findings found={found}/>
    } else {
      <h2>"No shrinking found"</h2>
      <Pile picture={notebook.current.products.first()?.picture else :tomato} fraction={1.0}/>
      <p class="muted">
        "No measure on the round weighs less than it first did. It takes two weighings at the same stall to catch one."
      </p>
    }
  </section>
}

view Findings(found: Shrinkage) {
  <hgroup>
    <h2>"The shrinking {found.measure.label}"</h2>
    <p>{wording.stall(found.seller, found.product)}</p>
  </hgroup>
  <Pile picture={found.picture} fraction={found.fraction()}/>
  <dl>
    <ReadingOf reading={found.first}/>
    <div class="loss">
      <dt class="sr-only">"Change in weight"</dt>
      <dd class="figure dearer">{wording.percent(1.0, found.fraction())}</dd>
    </div>
    <ReadingOf reading={found.latest}/>
  </dl>
}

view ReadingOf(reading: Reading) {
  <div>
    <dt>"In {wording.week(reading.week)}"</dt>
    <dd class="figure weight">{grams(reading.grams)}</dd>
    if reading.price is some(price) { <dd class="figure muted">"for {cedis(price)}"</dd> }
  </div>
}

view Pile(picture: Picture, fraction: F64) {
  kept = (fraction * F64(spots.size)).round().to_int_clamped(1, spots.size)

  <svg
    viewBox="0 0 300 236"
    role="img"
    aria-label="A pile with {kept} of its {spots.size} pieces left"
    style.color={picture.color}
  >
    for at, spot in spots key at {
      <g class="piece" class.gone={at >= kept}>
        <circle class="outline" cx={spot.x} cy={spot.y} r="16"/>
        <g class="fruit">
          <circle class="skin" cx={spot.x} cy={spot.y} r="18"/>
          <ellipse class="shine" cx={spot.x - 7.0} cy={spot.y - 5.0} rx="3.2" ry="4.6"/>
          if picture is :tomato | :pepper | :orange | :garden_egg {
            <path
              class="stalk"
              d="M{spot.x + 2.0} {spot.y - 12.0} m-5 -1 l10 2 m-8 3 l6 -7 m-5 -1 l4 8"
            />
          }
        </g>
      </g>
    }
    <ellipse class="shadow" cx="150" cy="228" rx="112" ry="6"/>
    <path class="basin" d="M20 192 h260 q-10 32 -48 35 h-164 q-38 -3 -48 -35 z"/>
    <path
      class="pattern"
      d="M52 212 l14 -7 14 7 14 -7 14 7 14 -7 14 7 14 -7 14 7 14 -7 14 7 14 -7 14 7 14 -7 14 7"
    />
    <rect class="rim" x="13" y="188" width="274" height="8" rx="4"/>
  </svg>
}
