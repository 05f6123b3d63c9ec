// Rounds a table so that it comes to a given total. Rounding each amount by itself would let the
// errors pile up in the totals of its rows and columns, which are shown too.

// One way of rounding the rows so far. `totals` are its columns', and `drift` is how far each of
// those is off. `worst` is the furthest that any amount or any row's total is.
data Attempt { wholes: List<Int> = [], totals: List<Int>, drift: List<F64>, worst: F64 = 0.0 }

// `amounts` has one row after another, and `total` is their sum, rounded either way. Each amount,
// each row's total and each column's is then less than one off.
pub fn table_to(total: Int, amounts: [F64], width: Size) -> List<Int> {
  require width > 0
  claim result.size == amounts.size
  claim amounts.is_empty() or result.sum() == total

  var wholes = closest(total, amounts, width)
  if wholes.size != amounts.size { panic("each amount is rounded") }

  // Something is left over only if the amounts are too large for a float to hold to the last unit.
  largest = List.filled_by(amounts.size, at => at).max_by(at => amounts[at].abs()) else return []
  wholes[largest] += total - wholes.sum()
  wholes
}

// Some rounding keeps each column less than one off all the way down. Its total so far can then
// have only two values, so it's enough to keep the best attempt for each choice of those.
fn closest(total: Int, amounts: [F64], width: Size) -> List<Int> {
  start = Attempt { totals: List.filled(width, 0), drift: List.filled(width, 0.0) }
  var attempts: List<Attempt> = [start]
  for row in amounts.chunks(width) {
    var best = Map<List<Int>, Attempt>()
    for wholes in roundings(row) {
      errors = List.filled_by(width, at => F64(wholes[at]) - row[at])
      for attempt in attempts {
        totals = List.filled_by(width, at => attempt.totals[at] + wholes[at])
        drift = List.filled_by(width, at => attempt.drift[at] + errors[at])
        worst = max(attempt.worst, max(furthest(errors), errors.sum().abs()))
        if furthest(drift) < 1.0 and worst < (best.get(totals)?.worst else F64.infinity()) {
          best[totals] = Attempt { wholes: attempt.wholes + wholes, totals, drift, worst }
        }
      }
    }

    attempts = best.values()
  }

  attempts.sort_by(it => ((it.totals.sum() - total).abs(), max(it.worst, furthest(it.drift))))
  attempts[0].wholes
}

// Returns every way of rounding each amount up or down.
fn roundings(row: [F64]) -> List<List<Int>> {
  var all: List<List<Int>> = [[]]
  for amount in row {
    (down, up) = (amount.floor().to_int_clamped(), amount.ceil().to_int_clamped())
    all = all.flat_map(start => List.filled_by(up - down + 1, step => start + [down + step]))
  }

  all
}

fn furthest(errors: [F64]) -> F64 { errors.map(error => error.abs()).max() else 0.0 }
