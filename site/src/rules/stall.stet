// A stall is one seller's trade in one product, with all that the collector has written about it.
import ./proofs/pairing { has_no_part }
import ./units { Grams, Measure, Name, Price, Week }

pub data Sale { price: Price, measure: Measure }

// Only a sale has a price, so there's no way to write one down for something that's unavailable.
pub type Entry = sold(Sale) | away | none_for_sale

pub data Weighing { week: Week, grams: Grams }

// She was off the round from week `left`, and was put back in week `back`.
pub data Absence { left: Int, back: Week }

pub data Stall {
  key id: Int,
  seller: Name,
  first_measure: Measure,
  joined: Week,
  // The first week in which she's no longer visited.
  left: Int? = none,
  absences: List<Absence> = [],
  entries: Map<Week, Entry> = Map(),
  weights: Map<Measure, Map<Week, Grams>> = Map(),
}

pub fn Stall.is_on_round(self, week: Week) -> Bool {
  @joined <= week
    and (if @left is some(left) { week < left } else { true })
    and not @absences.any(absence => absence.left <= week < absence.back)
}

// Whether this is her last week on the round, for good or until she's put back.
pub fn Stall.is_leaving(self, week: Week) -> Bool {
  @is_on_round(week) and (@left == week + 1 or @absences.any(absence => absence.left == week + 1))
}

// Whether she was on the round before this week. A backup that was edited by hand can also have her
// weighed while she's off it, and others may borrow that weight.
pub fn Stall.has_part_before(self, week: Week) -> Bool {
  claim result == not has_no_part(self, week)

  for earlier in 0..week {
    if @is_on_round(earlier) { return true }
  }

  week > 0 and Measure.all.any(measure => @has_weighed(measure, week - 1))
}

pub fn Stall.sale_in(self, week: Week) -> Sale? {
  :sold(sale) = try @entries.get(week) else return none
  sale
}

// Returns her latest sale before this week, and the week that it was in.
pub fn Stall.sale_before(self, week: Week) -> (Week, Sale)? {
  claim match result {
    some((since, sale)) => since < week and @sale_in(since) == sale
    none => every earlier in 0..week { @sale_in(earlier) is none }
  }

  claim if result is some((since, _)) {
    every between in since + 1..week { @sale_in(between) is none }
  }

  for since in reverse 0..week {
    if @sale_in(since) is some(sale) { return (since, sale) }
  }

  none
}

// The same, among her sales by one measure.
pub fn Stall.sale_by(self, measure: Measure, week: Week) -> (Week, Sale)? {
  claim match result {
    some((since, sale)) => since < week and @sale_in(since) == sale and sale.measure == measure
    none => every earlier in 0..week { @sale_in(earlier)?.measure != measure }
  }

  claim if result is some((since, _)) {
    every between in since + 1..week { @sale_in(between)?.measure != measure }
  }

  for since in reverse 0..week {
    if @sale_in(since) is some(sale) and sale.measure == measure { return (since, sale) }
  }

  none
}

pub fn Stall.has_sold_before(self, measure: Measure, week: Week) -> Bool {
  claim result == any earlier in 0..week { @sale_in(earlier)?.measure == measure }

  prove every when, entry in @entries {
    if entry is :sold(sale) { @sale_in(when) == sale }
  }

  @entries.any((when, entry) => when < week and entry is :sold(sale) and sale.measure == measure)
}

// Returns the measure that she sold by in this week, or else the one that she last used.
pub fn Stall.measure_in(self, week: Week) -> Measure {
  claim every when in 0..=week {
    if @sale_in(when) is some(sale) and every later in when + 1..=week { @sale_in(later) is none } {
      result == sale.measure
    }
  }

  if @sale_in(week) is some(sale) { return sale.measure }
  (_, last) = @sale_before(week) else return @first_measure
  last.measure
}

// Writes this week's entry, or rubs it out.
pub fn Stall.log(edit self, week: Week, entry: Entry?) {
  claim @entries.get(week) == entry
  claim every other: Week {
    other == week or @entries.get(other) == (old @entries).get(other)
  }

  // So correcting an entry from a heap to a bowl can't hand the heap's weight to the bowl.
  claim identical(@weights, old @weights)

  if entry is some(written) { @entries[week] = written } else { _ = @entries.swap_remove(week) }
}

// Returns what the scale said about this measure in exactly this week.
pub fn Stall.weighed_in(self, measure: Measure, week: Week) -> Grams? {
  (try @weights.get(measure)).get(week)
}

// Returns the latest weighing of this measure at this stall, up to and including this week.
pub fn Stall.weighing(self, measure: Measure, week: Week) -> Weighing? {
  claim if result is some(found) {
    found.week <= week and @weighed_in(measure, found.week) == found.grams
  }

  claim every other: Week {
    if other <= week and @weighed_in(measure, other) is not none {
      result is some(found) and other <= found.week
    }
  }

  history = try @weights.get(measure)
  var latest: Weighing? = none
  for weighed, grams in history {
    if weighed <= week and weighed > (latest?.week else -1) {
      latest = Weighing { week: weighed, grams }
    }
  }

  latest
}

pub fn Stall.first_weighing(self, measure: Measure) -> Weighing? {
  claim if result is some(found) { @weighed_in(measure, found.week) == found.grams }
  claim every other: Week {
    if @weighed_in(measure, other) is not none { result is some(found) and found.week <= other }
  }

  history = try @weights.get(measure)
  week = try history.keys().min()
  Weighing { week, grams: try history.get(week) }
}

pub fn Stall.has_weighed(self, measure: Measure, week: Week) -> Bool {
  @weighing(measure, week) is not none
}

// A change of size is found in the week of a weighing that differs from the stall's previous one.
pub fn Stall.found_change(self, measure: Measure, week: Week) -> Bool {
  claim result
    == (@weighed_in(measure, week) is some(now) and any earlier in 0..week {
      @weighed_in(measure, earlier) is some(before)
        and before != now
        and every between in earlier + 1..week { @weighed_in(measure, between) is none }
    })

  grams = @weighed_in(measure, week) else return false
  week > 0 and @weighing(measure, week - 1) is some(previous) and previous.grams != grams
}

// Writes this week's weighing of a measure, or rubs it out.
pub fn Stall.weigh(edit self, measure: Measure, week: Week, grams: Grams?) {
  claim @weighed_in(measure, week) == grams
  claim every other: Measure {
    every when: Week {
      (other == measure and when == week)
        or @weighed_in(other, when) == (old self).weighed_in(other, when)
    }
  }

  edit history = @weights.get_or_insert(measure, Map())
  if grams is some(weight) { history[week] = weight } else { _ = history.swap_remove(week) }
}

// Stops the visits from this week on, or from the next if this week's notes have been begun.
pub fn Stall.leave(edit self, week: Week) {
  claim identical(self, Stall { ..old self, left: @left })
  claim @left is some(left) and week <= left <= week + 1
  claim if @entries.has(week) { @left == week + 1 }
  claim every measure: Measure {
    if @weighed_in(measure, week) is not none { @left == week + 1 }
  }

  has_notes = @entries.has(week) or @weights.any((_, history) => history.has(week))
  @left = if has_notes { week + 1 } else { week }
}

// Starts the visits again from this week. She stays off the round in the weeks that she missed.
pub fn Stall.rejoin(edit self, week: Week) {
  claim identical(self, Stall { ..old self, left: none, absences: @absences })
  claim every earlier in 0..week { @is_on_round(earlier) == (old self).is_on_round(earlier) }
  claim if (old self).is_on_round(week) { @is_on_round(week) }
  claim if @joined <= week and every absence in old @absences { absence.back <= week } {
    @is_on_round(week)
  }

  if @left is some(left) and left < week { @absences.push(Absence { left, back: week }) }
  @left = none
}
