// Puts a change in the index down to its products and causes, in points.
import ./book { Book }
import ./index { Link, Points, hundredths_at, most_hundredths, points }
import ./moves
import ./rounding
import ./units { Week }

pub table Cause | label: Str {
  tags          | "Price tags"
  measures      | "Size of measures"
  corrections   | "Fill-ins put right"
}

// The points that one product added to the index, or took off it.
pub data Split { tags: Points = 0, measures: Points = 0, corrections: Points = 0 }

pub fn Split.total(self) -> Points { @tags + @measures + @corrections }

pub fn Split.part(self, cause: Cause) -> Points {
  match cause {
    :tags => @tags
    :measures => @measures
    :corrections => @corrections
  }
}

pub fn sum(splits: [Split]) -> Split {
  Split {
    tags: splits.sum(split => split.tags),
    measures: splits.sum(split => split.measures),
    corrections: splits.sum(split => split.corrections),
  }
}

spec fn hundredths(splits: [Split]) -> Int {
  splits.sum(it => it.tags.units + it.measures.units + it.corrections.units)
}

// Returns each product's part in the change from one week to a later one. Each cause in each
// product has multiplied the index by some factor, and its points go by that factor's logarithm.
pub fn between(links: [Link], from: Week, to: Week) -> List<Split> {
  require from <= to < links.size
  claim result.size == links[to].strands.size
  claim result.is_empty()
    or hundredths(result) == points(links[to].level).units - points(links[from].level).units

  (before, after) = (links[from], links[to])
  moved = List.filled_by(after.strands.size, at => {
    moves.sum(links[from + 1..=to].map(link => link.strands[at].contribution))
  })

  exact = moved
    .flat_map(move => [move.tags, move.measures, move.corrections])
    .map(part => hundredths_owed(part, before.level, after.level))
  prove exact.size == 3 * after.strands.size
  shown = rounding.table_to((points(after.level) - points(before.level)).units, exact, 3)
  var splits = List<Split>()
  for at in 0..after.strands.size {
    invariant splits.size == at and hundredths(splits) == shown[..3 * at].sum()

    splits.push(Split {
      tags: Points.units(shown[3 * at]),
      measures: Points.units(shown[3 * at + 1]),
      corrections: Points.units(shown[3 * at + 2]),
    })
  }

  splits
}

// Returns the hundredths of a point that are owed to one part of the change between two levels.
// It's the index's change × part ÷ whole, or if the whole is nothing, the index × the part's
// logarithm.
fn hundredths_owed(part: Int, from: Int, to: Int) -> F64 {
  whole = moves.logarithm((to - from).abs())

  // Subtracting the two figures would lose the answer when the parts all but cancel.
  rate = hundredths_at(max(from, to)) * if from == to { 1.0 } else { -(-whole).expm1() / whole }
  (rate * moves.logarithm(part)).clamp(-most_hundredths, most_hundredths)
}

// Between any two weeks of any book, the explanation adds up to the change in the published index.
pub proof fn adds_up(book: Book, from: Week, to: Week) {
  require from <= to <= book.last_week

  claim if index.of(book) returns links {
    if between(links, from, to) returns splits {
      hundredths(splits) == points(links[to].level).units - points(links[from].level).units
    }
  }

  if book.products.is_empty() and index.of(book) returns links {
    prove every week in 0..=book.last_week { links[week].level == 0 }
  }
}
