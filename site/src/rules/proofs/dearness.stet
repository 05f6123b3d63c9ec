// Proves that how dear a seller is makes no difference to the index, in any week.
import ../book { Book }
import ../index
import ../matching { comparisons }
import ../units { Week }
import ./alike_comparisons { are_all_alike, are_rescaled, comparisons_are_alike }
import ./pairing { Dearness }
import ./same_links { same_links, tells_the_same }

// Had a newcomer, or anyone else, always charged so many times as much, for a measure so many times
// as big, the index would be exactly the same in every week. So would each product's part in it.
pub proof fn is_ignored(a: Book, b: Book, sellers: [List<Dearness>]) {
  require a.last_week == b.last_week and a.products.size == b.products.size == sellers.size
  require every at in 0..sellers.size {
    are_rescaled(a.products[at], b.products[at], none, sellers[at], a.last_week)
      and every week: Week {
        a.products[at].spending_in(week) == b.products[at].spending_in(week)
      }
  }

  claim if index.of(a) returns one {
    if index.of(b) returns other { one == other }
  }

  prove every week in 0..=a.last_week {
    tells_the_same(index.evidence_in(a, week), index.evidence_in(b, week), none)
  } by {
    prove every at in 0..sellers.size {
      are_all_alike(comparisons(a.products[at], week), comparisons(b.products[at], week))
    } by {
      comparisons_are_alike(a.products[at], b.products[at], none, sellers[at], week)
    }
  }

  same_links(a, b, none, a.last_week + 1)
}
