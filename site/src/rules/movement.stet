// Explains a movement of the index in points, by product and by cause.
import ./book { Book }
import ./index { Link, Points, contributed, points }
import ./units { Week }

pub table Cause | label: Str {
  tags          | "Price tags"
  measures      | "Size of measures"
  corrections   | "Fill-ins put right"
}

// The points that one product added to the index, or took off it.
pub data Split { tags: Points = 0, measures: Points = 0, corrections: Points = 0 }

pub fn Split.total(self) -> Points { @tags + @measures + @corrections }

pub fn Split.part(self, cause: Cause) -> Points {
  match cause {
    :tags => @tags
    :measures => @measures
    :corrections => @corrections
  }
}

pub fn sum(splits: [Split]) -> Split {
  Split {
    tags: splits.sum(split => split.tags),
    measures: splits.sum(split => split.measures),
    corrections: splits.sum(split => split.corrections),
  }
}

spec fn hundredths(splits: [Split]) -> Int {
  splits.sum(it => it.tags.units + it.measures.units + it.corrections.units)
}

// Returns each product's part in one week's movement. The parts are applied one after another, and
// each is credited with how far the published figure then moves. So they add up with nothing left
// over from rounding, and a cause that did nothing gets nothing.
pub fn in_week(before: Link, after: Link) -> List<Split> {
  claim result.size == after.strands.size
  claim if after.level == before.level + contributed(after.strands) {
    hundredths(result) == points(after.level).units - points(before.level).units
  }

  var level = before.level, splits = List<Split>()
  for at, strand in after.strands {
    invariant splits.size == at and level == before.level + contributed(after.strands[..at])
    invariant hundredths(splits) == points(level).units - points(before.level).units

    after_tags = level + strand.contribution.tags
    after_measures = after_tags + strand.contribution.measures
    after_all = after_measures + strand.contribution.corrections
    splits.push(Split {
      tags: points(after_tags) - points(level),
      measures: points(after_measures) - points(after_tags),
      corrections: points(after_all) - points(after_measures),
    })

    level = after_all
  }

  splits
}

// In every week of every book, the explanation adds up to the change in the published index.
pub proof fn adds_up(book: Book, week: Week) {
  require 1 <= week <= book.last_week

  claim if index.of(book) returns links {
    if in_week(links[week - 1], links[week]) returns splits {
      hundredths(splits) == points(links[week].level).units - points(links[week - 1].level).units
    }
  }
}

// Returns each product's part in the movement from one week to a later one.
pub fn between(links: [Link], from: Week, to: Week) -> List<Split> {
  weeks = List.filled_by(to - from, step => in_week(links[from + step], links[from + step + 1]))
  List.filled_by(links[to].strands.size, at => sum(weeks.map(splits => splits[at])))
}
