// Proves that how dear a seller is makes no difference to the index, in any week.
import ../book { Book }
import ../index { Evidence, Link }
import ../matching { Comparison, comparisons }
import ../units { Week }
import ./alike_comparisons { are_all_alike, are_rescaled, comparisons_are_alike }
import ./linking { compared_spending, has_right_size, own_change, tag_change, taken_off }
import ./pairing { Dearness }

// Had a newcomer, or anyone else, always charged so many times as much, for a measure so many times
// as big, the index would be exactly the same in every week. So would each product's part in it.
pub proof fn is_ignored(a: Book, b: Book, sellers: [List<Dearness>]) {
  require a.last_week == b.last_week and a.products.size == b.products.size == sellers.size
  require every at in 0..sellers.size {
    are_rescaled(a.products[at], b.products[at], none, sellers[at], a.last_week)
      and every week: Week {
        a.products[at].spending_in(week) == b.products[at].spending_in(week)
      }
  }

  claim if index.of(a) returns one {
    if index.of(b) returns other { one == other }
  }

  if index.of(a) returns one {
    if index.of(b) returns other {
      prove every week in 0..=a.last_week {
        tells_the_same(index.evidence_in(a, week), index.evidence_in(b, week))
      } by {
        prove every at in 0..sellers.size {
          are_all_alike(comparisons(a.products[at], week), comparisons(b.products[at], week))
        } by {
          comparisons_are_alike(a.products[at], b.products[at], none, sellers[at], week)
        }
      }

      // Each week has the same past and the same changes, so it has the same link.
      prove every count in 1..=one.size { one[..count] == other[..count] } by {
        if count > 1 {
          week = count - 1
          same_link(
            index.evidence_in(a, week),
            index.evidence_in(b, week),
            one[..week],
            one[week],
            other[week],
          )
        }
      }
    }
  }
}

spec fn tells_the_same(a: [Evidence], b: [Evidence]) -> Bool {
  a.size == b.size and every at in 0..a.size {
    a[at].spending == b[at].spending and are_all_alike(a[at].comparisons, b[at].comparisons)
  }
}

proof fn same_link(a: [Evidence], b: [Evidence], past: [Link], one: Link, other: Link) {
  require tells_the_same(a, b) and has_right_size(a, past, one) and has_right_size(b, past, other)
  claim one == other

  prove compared_spending(a) == compared_spending(b)
  prove every at in 0..a.size {
    one.strands[at].contribution == other.strands[at].contribution
      and one.strands[at].own == other.strands[at].own
      and one.strands[at].counted == other.strands[at].counted
  } by {
    same_sums(a[at].comparisons, b[at].comparisons, at, past)
  }
}

proof fn same_sums(a: [Comparison], b: [Comparison], at: Int, past: [Link]) {
  require are_all_alike(a, b)
  claim a.sum(found => tag_change(found)) == b.sum(found => tag_change(found))
  claim a.sum(found => own_change(found) - tag_change(found))
    == b.sum(found => own_change(found) - tag_change(found))
  claim a.sum(found => -taken_off(found, at, past)) == b.sum(found => -taken_off(found, at, past))
}
