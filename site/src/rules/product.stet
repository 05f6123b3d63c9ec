// A product is one food in the basket, with the stalls that are visited for it. Weighings are kept
// in those stalls, so nothing here can see another product's.
import ./stall { Stall }
import ./units { Grams, Measure, Name, Week }

// What a household spends on a product in a week, in whole cedis. Only the proportions matter.
pub type Spending = Int where 1 <= it <= 10_000

pub table Picture | label: Str   | emoji: Str | color: Literal {
  basket          | "Basket"     | "🧺"       | "#b98a45"
  tomato          | "Tomato"     | "🍅"       | "#dc3b26"
  onion           | "Onion"      | "🧅"       | "#b0587c"
  pepper          | "Pepper"     | "🌶️"       | "#c9302a"
  garden_egg      | "Garden egg" | "🍆"       | "#8a5cad"
  leaves          | "Leaves"     | "🥬"       | "#4f9a3d"
  yam             | "Yam"        | "🍠"       | "#9a6238"
  plantain        | "Plantain"   | "🍌"       | "#d4ac1f"
  maize           | "Maize"      | "🌽"       | "#e3b324"
  rice            | "Rice"       | "🍚"       | "#d2c39c"
  gari            | "Gari"       | "🥣"       | "#dfc377"
  beans           | "Beans"      | "🫘"       | "#8f3f30"
  groundnuts      | "Groundnuts" | "🥜"       | "#c48c52"
  fish            | "Fish"       | "🐟"       | "#6a8ba3"
  meat            | "Meat"       | "🍖"       | "#b04a3f"
  eggs            | "Eggs"       | "🥚"       | "#d9b48c"
  oil             | "Oil"        | "🫙"       | "#d9611c"
  mango           | "Mango"      | "🥭"       | "#ee9322"
  avocado         | "Avocado"    | "🥑"       | "#6b8f2d"
  orange          | "Orange"     | "🍊"       | "#f08a1c"
}

pub data Product {
  key id: Int,
  name: Name,
  picture: Picture = :basket,
  // The latest spending. It holds in each week that `earlier_spending` doesn't reach.
  spending: Spending,
  stalls: List<Stall> = [],
  // The spending in each week before the last change, from week 0 on.
  earlier_spending: List<Spending> = [],
  // The first week that any of its spending has applied to. Those before it were closed.
  added: Week = 0,
}

pub fn Product.spending_in(self, week: Week) -> Spending {
  @earlier_spending.get(week) else @spending
}

pub fn Product.spend_from(edit self, week: Week, amount: Spending) {
  claim every when: Week {
    @spending_in(when) == if when < week { (old self).spending_in(when) } else { amount }
  }

  @earlier_spending = List.filled_by(week, earlier => @spending_in(earlier))
  (@spending, @added) = (amount, min(@added, week))
}

// A product that was added after a week was closed has no share in it, unless the week is reopened
// and it's given a seller.
pub fn Product.is_in_basket(self, week: Week) -> Bool {
  @added <= week or @stalls.any(stall => stall.joined <= week)
}

// The weight that turns a price into a price by the kilogram. `weighed_at` is the position of the
// stall whose measure was put on the scale.
pub data Weight { grams: Grams, week: Week, weighed_at: Size, is_borrowed: Bool }

pub fn Product.stalls_on_round(self, week: Week) -> List<Stall> {
  @stalls.filter(stall => stall.is_on_round(week))
}

pub fn Product.found_change(self, measure: Measure, week: Week) -> Bool {
  @stalls.any(stall => stall.found_change(measure, week))
}

// Returns the position of the stall whose weight stands in for sellers who haven't had this measure
// weighed. It's the longest-serving one that has, so that the lender seldom changes.
pub fn Product.lender(self, measure: Measure, week: Week) -> Size? {
  claim match result {
    some(at) => at < @stalls.size and @stalls[at].has_weighed(measure, week)
    none => every stall in @stalls { not stall.has_weighed(measure, week) }
  }

  // No weighed seller on the round joined before the lender, or in the same week and was added
  // first.
  claim if result is some(at) {
    every other_at, other in @stalls {
      if other.is_on_round(week) and other.has_weighed(measure, week) {
        @stalls[at].is_on_round(week) and (@stalls[at].joined, at) <= (other.joined, other_at)
      }
    }
  }

  // If they've all left, it's the one whose weighing is the latest.
  claim if result is some(at) and not @stalls[at].is_on_round(week) {
    @is_last_weighed(at, @stalls.size, measure, week)
  }

  // A seller can be added to a past week, so the stalls aren't always in order of joining.
  var serving: Size? = none
  for at, stall in @stalls {
    invariant if serving is some(senior) {
      senior < at
        and @stalls[senior].is_on_round(week)
        and @stalls[senior].has_weighed(measure, week)
    }

    invariant every other in 0..at {
      if @stalls[other].is_on_round(week) and @stalls[other].has_weighed(measure, week) {
        serving is some(senior)
          and (@stalls[senior].joined, senior) <= (@stalls[other].joined, other)
      }
    }

    if serving is some(senior) and @stalls[senior].joined <= stall.joined { continue }
    if stall.is_on_round(week) and stall.has_weighed(measure, week) { serving = at }
  }

  serving else try @last_weighed(measure, week)
}

// Whether this stall has the latest weighing of the first `count`, and on a tie was added last.
spec fn Product.is_last_weighed(self, at: Size, count: Size, measure: Measure, week: Week) -> Bool {
  at < count <= @stalls.size
    and @stalls[at].weighing(measure, week) is some(latest)
    and every other in 0..count {
      if @stalls[other].weighing(measure, week) is some(hers) {
        (hers.week, other) <= (latest.week, at)
      }
    }
}

fn Product.last_weighed(self, measure: Measure, week: Week) -> Size? {
  claim match result {
    some(at) => @is_last_weighed(at, @stalls.size, measure, week)
    none => every stall in @stalls { not stall.has_weighed(measure, week) }
  }

  var found: Size? = none, latest = 0
  for at, stall in @stalls {
    invariant match found {
      some(best) => best < at
        and @stalls[best].weighing(measure, week)?.week == latest
        and @is_last_weighed(best, at, measure, week)
      none => latest == 0 and every other in 0..at { not @stalls[other].has_weighed(measure, week) }
    }

    if stall.weighing(measure, week) is some(hers) and hers.week >= latest {
      (found, latest) = (at, hers.week)
    }
  }

  found
}

// Returns the weight of a measure at the stall in this position: her own, or else a borrowed one.
pub fn Product.weight(self, at: Size, measure: Measure, week: Week) -> Weight? {
  require at < @stalls.size

  // A weight is always a real weighing of this product in this measure, and never a later one.
  claim if result is some(weight) {
    weight.weighed_at < @stalls.size
      and weight.week <= week
      and @stalls[weight.weighed_at].weighed_in(measure, weight.week) == weight.grams
  }

  claim if result is some(weight) {
    weight.is_borrowed == (weight.weighed_at != at)
      and weight.is_borrowed == not @stalls[at].has_weighed(measure, week)
  }

  // It's never out of date, and is borrowed only from the lender.
  claim if result is some(weight) {
    every later in weight.week + 1..=week {
      @stalls[weight.weighed_at].weighed_in(measure, later) is none
    }
  }

  claim if result is some(weight) and weight.is_borrowed {
    @lender(measure, week) == weight.weighed_at
  }

  // Nobody borrows from a seller who has left if any stall has a fresher weighing.
  claim if result is some(weight)
      and weight.is_borrowed
      and not @stalls[weight.weighed_at].is_on_round(week) {
    every stall in @stalls {
      every later in weight.week + 1..=week { stall.weighed_in(measure, later) is none }
    }
  }

  claim (result is none) == every stall in @stalls { not stall.has_weighed(measure, week) }

  is_borrowed = not @stalls[at].has_weighed(measure, week)
  weighed_at = if is_borrowed { try @lender(measure, week) } else { at }
  found = try @stalls[weighed_at].weighing(measure, week)
  Weight { grams: found.grams, week: found.week, weighed_at, is_borrowed }
}
