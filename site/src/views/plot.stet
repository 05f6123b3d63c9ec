// The geometry of a chart of weeks. Positions are percentages of its width and its height.

pub data Axes { last_week: Int, low: F64, high: F64, step: F64 }

pub data Point { week: Int, value: F64 }

// Returns axes that hold all the values, with round numbers at their ends.
pub fn axes_for(last_week: Int, values: [F64], most_steps: Int) -> Axes {
  var least = values.first() else 100.0, most = least
  for value in values { (least, most) = (min(least, value), max(most, value)) }

  // A flat line still needs some room, and the least step is the pesewa that labels can show.
  step = round_step(max(max(most - least, most * 0.04) / F64(most_steps), 0.01))
  low = (least / step).floor() * step
  high = max((most / step).ceil() * step, low + step)
  Axes { last_week, low, high, step }
}

// Rounds up to 1, 2 or 5 times a power of ten.
fn round_step(rough: F64) -> F64 {
  power = 10.0.pow(rough.log10().floor())
  power * ([1.0, 2.0, 5.0].first_where(multiple => multiple * power >= rough) else 10.0)
}

pub fn Axes.x(self, week: Int) -> F64 { (100.0 * F64(week) / F64(max(@last_week, 1))).round_to(2) }

pub fn Axes.y(self, value: F64) -> F64 { (100.0 * (@high - value) / (@high - @low)).round_to(2) }

// Returns the week that's nearest to a fraction of the width.
pub fn Axes.week_at(self, fraction: F64) -> Int {
  (fraction * F64(max(@last_week, 1))).round().to_int_clamped(0, max(@last_week, 0))
}

pub fn Axes.gridlines(self) -> List<F64> {
  count = ((@high - @low) / @step).round().to_int_clamped(1, 20)
  List.filled_by(count + 1, line => @low + F64(line) * @step)
}

pub fn Axes.label(self, value: F64) -> Text {
  value.to_fixed(if @step < 1.0 { 2 } else { 0 })
}

// Returns up to five weeks to name along the bottom.
pub fn Axes.named_weeks(self) -> List<Int> {
  gap = @last_week / 5 + 1
  List.filled_by(@last_week / gap + 1, at => at * gap)
}

// Returns the points as a polyline or a polygon takes them.
pub fn Axes.trace(self, points: [Point]) -> Text {
  points.map(point => "{@x(point.week)},{@y(point.value)}").join(" ")
}

expect axes_for(4, [97.8, 116.2], 5) == Axes { last_week: 4, low: 95.0, high: 120.0, step: 5.0 }

test "every value is on the chart" (first: u32, others: List<u32>) {
  values = ([first] + others).map(pesewas => F64(pesewas) / 100.0)
  axes = axes_for(3, values, 4)
  expect values.all(value => 0.0 <= axes.y(value) <= 100.0)
  expect 2 <= axes.gridlines().size <= 7
}
