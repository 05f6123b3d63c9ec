// Proves that two books have the same index, for as long as their sellers' changes are the same.
// The proofs about closed weeks and about dearer sellers both end here.
import ../book { Book }
import ../index { Evidence, Link, Strand, contributed, evidence_in }
import ../matching { Comparison }
import ../moves
import ./alike_comparisons { are_all_alike }
import ./linking {
  compared_spending, counted_for, has_right_size, own_change, tag_change, taken_off,
}
import ./pairing { moved }

// Whether each product has the same spending and alike comparisons. One more that `b` may have at
// `gap` has no seller to compare.
pub spec fn tells_the_same(a: [Evidence], b: [Evidence], gap: Size?) -> Bool {
  (match gap {
    some(at) => at < b.size == a.size + 1 and b[at].comparisons.is_empty()
    none => a.size == b.size
  })
    and every at in 0..a.size {
      a[at].spending == b[moved(at, gap)].spending
        and are_all_alike(a[at].comparisons, b[moved(at, gap)].comparisons)
    }
}

spec fn are_same(one: Link, other: Link, gap: Size?, count: Int) -> Bool {
  one.level == other.level and one.strands.size == count and every at in 0..count {
    moved(at, gap) < other.strands.size and one.strands[at] == other.strands[moved(at, gap)]
  }
}

// Whether the levels are the same, and so are the strands of the `count` products that both have.
pub spec fn are_all_same(one: [Link], other: [Link], gap: Size?, count: Int) -> Bool {
  one.size == other.size
    and every week in 0..one.size { are_same(one[week], other[week], gap, count) }
}

pub proof fn same_links(a: Book, b: Book, gap: Size?, weeks: Size) {
  require weeks <= a.last_week + 1 and weeks <= b.last_week + 1
  require every week in 0..weeks {
    tells_the_same(evidence_in(a, week), evidence_in(b, week), gap)
  }

  claim if index.of(a) returns one {
    if index.of(b) returns other {
      are_all_same(one[..weeks], other[..weeks], gap, a.products.size)
    }
  }

  if index.of(a) returns one {
    if index.of(b) returns other {
      // Each week has the same past and the same changes, so it has the same link.
      prove every count in 0..=weeks {
        are_all_same(one[..count], other[..count], gap, a.products.size)
      } by {
        if count > 1 {
          week = count - 1
          same_link(
            evidence_in(a, week),
            evidence_in(b, week),
            gap,
            one[..week],
            other[..week],
            one[week],
            other[week],
          )
        }
      }
    }
  }
}

// The rest is the proof. An extra product has no seller to compare, so it adds nothing to the
// spending that's shared out, or to the basket's move.

proof fn same_link(
  a: [Evidence],
  b: [Evidence],
  gap: Size?,
  past: [Link],
  other_past: [Link],
  one: Link,
  other: Link,
) {
  require tells_the_same(a, b, gap) and are_all_same(past, other_past, gap, a.size)
  require has_right_size(a, past, one) and has_right_size(b, other_past, other)
  claim are_same(one, other, gap, a.size)

  same_spending(a, b, gap, a.size)
  prove every at in 0..a.size {
    (hers, same) = (one.strands[at], other.strands[moved(at, gap)])
    hers.contribution == same.contribution and hers.own == same.own and hers.counted == same.counted
  } by {
    same_sums(a[at].comparisons, b[moved(at, gap)].comparisons, at, gap, a.size, past, other_past)
  }

  same_contributions(one.strands, other.strands, gap, a.size)
  prove one.level == other.level
}

proof fn same_spending(a: [Evidence], b: [Evidence], gap: Size?, count: Size) {
  require tells_the_same(a, b, gap) and count <= a.size
  claim compared_spending(a[..count]) == compared_spending(b[..moved(count, gap)])

  if count > 0 { same_spending(a, b, gap, count - 1) }
}

proof fn same_contributions(a: [Strand], b: [Strand], gap: Size?, count: Size) {
  require count <= a.size and match gap {
    some(at) => at < b.size == a.size + 1 and b[at].contribution == moves.Move {}
    none => a.size == b.size
  }

  require every at in 0..a.size { a[at].contribution == b[moved(at, gap)].contribution }
  claim contributed(a[..count]) == contributed(b[..moved(count, gap)])

  if count > 0 { same_contributions(a, b, gap, count - 1) }
}

proof fn same_sums(
  a: [Comparison],
  b: [Comparison],
  at: Size,
  gap: Size?,
  count: Size,
  past: [Link],
  other_past: [Link],
) {
  require are_all_alike(a, b) and are_all_same(past, other_past, gap, count) and at < count
  claim every position in 0..a.size {
    taken_off(a[position], at, past) == taken_off(b[position], moved(at, gap), other_past)
  }

  claim a.sum(found => tag_change(found)) == b.sum(found => tag_change(found))
  claim a.sum(found => own_change(found) - tag_change(found))
    == b.sum(found => own_change(found) - tag_change(found))
  claim a.sum(found => -taken_off(found, at, past))
    == b.sum(found => -taken_off(found, moved(at, gap), other_past))

  prove every position in 0..a.size {
    taken_off(a[position], at, past) == taken_off(b[position], moved(at, gap), other_past)
  } by {
    seller = a[position].seller
    prove every week in 0..past.size {
      counted_for(seller, at, past, week) == counted_for(seller, moved(at, gap), other_past, week)
    }
  }
}
