// What one week of the index has to be, given the weeks before it. index.stet is proved to keep to
// this, and none of it runs.
import ./index { Evidence, Link }
import ./matching { Comparison }
import ./moves { Way, goes }

// The level of the product at this position. `index.of` claims that every link has one.
spec fn level_in(links: [Link], week: Int, at: Int) -> Int {
  if 0 <= week < links.size and 0 <= at < links[week].strands.size {
    links[week].strands[at].level
  } else {
    0
  }
}

// How far her price was carried while she was missing. It's 0 if she had a price last week.
pub spec fn filled_in(found: Comparison, at: Int, past: [Link]) -> Int {
  level_in(past, past.size - 1, at) - level_in(past, found.since, at)
}

// Whether her price tag or her measure has moved her price this way, or what was filled in for her
// went the other way and has to be taken back.
pub spec fn may_push(way: Way, found: Comparison, carried: Int) -> Bool {
  goes(way, found.now.price.units - found.before.price.units)
    or (found.weights is some(weights) and goes(way, weights.before - weights.now))
    or (found.followed() is some(weights) and goes(way, weights.before - weights.now))
    or goes(way, -carried)
}

spec fn nobody_pushes(way: Way, products: [Evidence], past: [Link]) -> Bool {
  every at, product in products {
    every found in product.comparisons { not may_push(way, found, filled_in(found, at, past)) }
  }
}

// The index can't rise unless some seller is dearer than she herself was, or than was filled in for
// her, and likewise it can't fall. So nobody moves it by joining, by leaving or by being away.
pub spec fn has_a_cause(products: [Evidence], past: [Link], link: Link) -> Bool {
  past.last() is some(last)
    and (if nobody_pushes(:up, products, past) { link.level <= last.level })
    and (if nobody_pushes(:down, products, past) { link.level >= last.level })
}
