// Price changes are kept as logarithms, in whole billionths. They then add up exactly, a rise and
// the fall that undoes it cancel, and their average is the geometric mean that statisticians use.
import ./borrowing { Loan }
import ./matching { Comparison, Weights }
import ./proofs/linking { is_quotient, lent_growth, may_push, own_change, tag_change }
import ./ratios { Positive }

const billion = 1e9

// A change in the price by weight, split by its cause. `corrections` takes back what counted for a
// seller while she was missing, or was selling by another measure.
pub data Move { tags: Int = 0, measures: Int = 0, corrections: Int = 0 }

pub fn Move.total(self) -> Int { @tags + @measures + @corrections }

// The same as `total`, for claims, where it can't overflow.
pub spec fn net(move: Move) -> Int { move.tags + move.measures + move.corrections }

pub type Way = up | down

pub spec fn goes(way: Way, change: Int) -> Bool {
  if way is :up { change > 0 } else { change < 0 }
}

// Whether any part of a move goes this way.
pub spec fn pulls(way: Way, move: Move) -> Bool {
  goes(way, move.tags) or goes(way, move.measures) or goes(way, move.corrections)
}

pub fn Move.scaled(self, part: Int, whole: Int) -> Move {
  require 0 <= part and 0 < whole
  claim every way: Way { pulls(way, self) or not pulls(way, result) }
  claim is_quotient(net(result), net(self) * part, whole)

  Move {
    tags: @tags * part / whole,
    measures: @measures * part / whole,
    corrections: @corrections * part / whole,
  }
}

pub fn sum(moves: [Move]) -> Move {
  claim if moves.all(move => not pulls(:up, move)) { not pulls(:up, result) }
  claim if moves.all(move => not pulls(:down, move)) { not pulls(:down, result) }
  claim net(result) == moves.sum(move => net(move))

  Move {
    tags: moves.sum(move => move.tags),
    measures: moves.sum(move => move.measures),
    corrections: moves.sum(move => move.corrections),
  }
}

// Returns the change from one positive amount to another.
pub fn change(from: Positive, to: Positive) -> Int {
  claim if to <= from { result <= 0 }
  claim if to >= from { result >= 0 }

  if from == to { return 0 }
  (top, bottom) = ratios.lowest_terms(max(from, to), min(from, to))
  size = ((F64(top) / F64(bottom)).ln() * billion).round().to_int_clamped(low: 0)
  if to > from { size } else { -size }
}

// A change hangs on nothing but the ratio of its amounts, down to the last billionth.
pub proof fn same_change(from: Positive, to: Positive, other_from: Positive, other_to: Positive) {
  require from * other_to == to * other_from
  claim change(from, to) == change(other_from, other_to)

  prove (from < to) == (other_from < other_to) and (from == to) == (other_from == other_to)

  ratios.same_terms(from, to, other_from, other_to)
  ratios.same_terms(to, from, other_to, other_from)
}

// Returns what a change multiplies a price by.
pub fn factor(change: Int) -> F64 { logarithm(change).exp() }

pub fn logarithm(change: Int) -> F64 { F64(change) / billion }

// Returns one seller's move. `taken_off` is what has counted for her since the earlier price.
pub fn of_seller(found: Comparison, taken_off: Int) -> Move {
  claim net(result) == own_change(found) - taken_off
  claim result.tags == tag_change(found) and result.corrections == -taken_off
  claim every way: Way { may_push(way, found, taken_off) or not pulls(way, result) }

  tag = change(found.before.price.units, found.now.price.units)
  size = of_size(found.weights) + of_loans(found.loans)

  // A bowl's price tag says nothing about a heap's, so a switch is all put down to the measure.
  if found.before.measure == found.now.measure {
    Move { tags: tag, measures: size, corrections: -taken_off }
  } else {
    Move { measures: tag + size, corrections: -taken_off }
  }
}

// Returns what the changes that she followed come to.
pub fn of_loans(loans: [Loan]) -> Int {
  claim result == -lent_growth(loans)
  claim if loans.all(loan => of_size(loan.followed()) <= 0) { result <= 0 }
  claim if loans.all(loan => of_size(loan.followed()) >= 0) { result >= 0 }

  loans.sum(loan => of_size(loan.followed()))
}

// Half the weight is twice the price, so the weights go the other way round.
fn of_size(weights: Weights?) -> Int {
  if weights is some(known) { change(known.now, known.before) } else { 0 }
}

expect change(100, 200) == 693_147_181 and change(200, 100) == -693_147_181
expect factor(change(80, 100)).is_near(1.25, 1e-9)
