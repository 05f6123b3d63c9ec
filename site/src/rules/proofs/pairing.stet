// The proofs set two books side by side, stall for stall. The second may have one more stall or
// product, and each of its sellers may be dearer than in the first, or have a bigger measure.
import ../moves
import ../ratios { Positive }
import ../stall { Stall }
import ../units { Measure, Week }

// Where the item in this position is, once another has been put in at `gap`.
pub spec fn moved(at: Int, gap: Size?) -> Int {
  if gap is some(added) and added <= at { at + 1 } else { at }
}

// Whether she was never on the round or weighed before week `until`.
pub spec fn has_no_part(stall: Stall, until: Int) -> Bool {
  every week in 0..until {
    not stall.is_on_round(week)
      and every measure: Measure { stall.weighed_in(measure, week) is none }
  }
}

// Multiplies amounts by `to` ÷ `from`.
pub data Scale { from: Positive, to: Positive }

// How another seller's prices and weights stand to this one's.
pub data Dearness { prices: Scale, weights: Scale }

// For so many sellers who are the same in both books.
pub spec fn unscaled(count: Size) -> List<Dearness> {
  same = Scale { from: 1, to: 1 }
  List.filled(count, Dearness { prices: same, weights: same })
}

// Whether `b` is `a` at this scale, or there's neither.
pub spec fn scales(scale: Scale, a: Int?, b: Int?) -> Bool {
  match (a, b) {
    (some(one), some(other)) => one * scale.to == other * scale.from
    (none, none) => true
    else => false
  }
}

pub proof fn scale_cancels(
  scale: Scale,
  from: Positive,
  to: Positive,
  scaled_from: Positive,
  scaled_to: Positive,
) {
  require scales(scale, from, scaled_from) and scales(scale, to, scaled_to)
  claim moves.change(from, to) == moves.change(scaled_from, scaled_to)

  moves.same_change(from, to, scaled_from, scaled_to)
}
