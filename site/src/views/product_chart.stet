// One product's prices by weight, with a line for each seller.
import ../notebook
import ../rules/product { Product }
import ../rules/quotes
import ./chart { Chart, Dot }
import ./plot { Axes, Point }

data Mark { point: Point, is_filled: Bool }

fn marks_of(product: Product, at: Size, levels: [Int]) -> List<Mark> {
  var marks = List<Mark>()
  for week in 0..levels.size {
    quote = quotes.quote(product, at, week, levels) else continue
    price = quote.per_kilo() else continue
    marks.push(Mark {
      point: Point { week, value: F64(price.units) / 100.0 },
      is_filled: quote.is_filled(),
    })
  }

  marks
}

// Joins neighbouring weeks. A stretch is dashed if the price at either end is filled in.
fn path(axes: Axes, marks: [Mark], is_dashed: Bool) -> Text {
  var steps = ""
  for at in 1..marks.size {
    (from, to) = (marks[at - 1], marks[at])
    if to.point.week == from.point.week + 1 and (from.is_filled or to.is_filled) == is_dashed {
      steps.add("M{axes.trace([from.point, to.point])}")
    }
  }

  steps
}

pub view ProductChart(product: Product, levels: List<Int>) {
  live sellers = List.filled_by(product.stalls.size, at => marks_of(product, at, levels))
  live values = @sellers.flatten().map(mark => mark.point.value)
  live axes = plot.axes_for(notebook.current.last_week, @values, 4)

  if @values.is_empty() {
    <p class="blank muted">
      "There's no price by weight until a measure has been priced and weighed."
    </p>
    return
  }
  <div class="frame">
    <Chart axes={@axes} label="Each seller's price for a kilo of {product.name}, week by week">
      view lines() {
        for at, marks in @sellers key at {
          <path class="real seller-{at % 6}" d={path(@axes, marks, false)}/>
          <path class="filled seller-{at % 6}" d={path(@axes, marks, true)}/>
        }
      }
      view marks() {
        for at, marks in @sellers key at {
          for order, mark in marks key order {
            if mark.is_filled or order == 0 or mark.point.week == notebook.week {
              <Dot
                class="dot seller-{at % 6}"
                class.hollow={mark.is_filled}
                axes={@axes}
                point={mark.point}
                radius={3.2}
              />
            }
          }
        }
      }
    </Chart>
  </div>
}
