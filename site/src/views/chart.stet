// The frame of a chart of weeks. A click, a drag or an arrow key turns the book to another week.
import locale
import ../notebook
import ../rules/units { Week }
import ./plot { Axes, Point }
import ./wording

// `lines` is drawn in a box of 100 by 100 that stretches to fit. `marks` is for what mustn't
// stretch.
pub view Chart(axes: Axes, label: Str, lines: view(), marks: view()) {
  <div class="chart">
    <svg
      role="slider"
      tabindex="0"
      aria-valuemin="1"
      aria-valuemax={axes.last_week + 1}
      aria-valuenow={notebook.week + 1}
      aria-valuetext={wording.dated_week(notebook.current, notebook.week)}
      on.keydown.left.prevent={notebook.turn_to(notebook.week - 1)}
      on.keydown.right.prevent={notebook.turn_to(notebook.week + 1)}
      aria-label={label}
      on.click={notebook.turn_to(axes.week_at(event.x / event.width))}
      on.pointerdown={}
      on.pointermove={
        is_dragging = event.pressure > 0.0 and not event.touch
        if is_dragging { notebook.turn_to(axes.week_at(event.x / event.width)) }
      }
    >
      for at, value in axes.gridlines() key at {
        <line class="gridline" x1="0" x2="100%" y1="{axes.y(value)}%" y2="{axes.y(value)}%"/>
        <text class="value" x="-8" y="{axes.y(value)}%">{axes.label(value)}</text>
      }
      for week in axes.named_weeks() {
        <text class="day" x="{axes.x(week)}%" y="100%" dy="20">{day_label(week)}</text>
      }
      <line
        class="cursor"
        x1="{axes.x(notebook.week)}%"
        x2="{axes.x(notebook.week)}%"
        y1="0"
        y2="100%"
      />
      <svg class="stretched" viewBox="0 0 100 100" preserveAspectRatio="none">lines()</svg>
      marks()
    </svg>
  </div>
}

// Once a book is over a year long, the year says more than the day does.
fn day_label(week: Week) -> Text {
  day = notebook.current.day_of(week)
  if notebook.current.last_week < 52 { return locale.date(day, :month_and_day) }
  "{locale.date(day, :short_month)} {day.year}"
}

pub view Dot(axes: Axes, point: Point, radius: F64, ...circle) {
  <circle cx="{axes.x(point.week)}%" cy="{axes.y(point.value)}%" r={radius} .../>
}
