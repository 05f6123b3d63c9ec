// The index by weight, drawn over what price tags alone would have said.
import ../notebook
import ../rules/index { Link }
import ./chart { Chart, Dot }
import ./plot { Point }

fn points_of(links: [Link]) -> List<Point> {
  List.filled_by(links.size, week => Point {
    week,
    value: F64(index.points(links[week].level).units) / 100.0,
  })
}

pub view IndexChart() {
  live by_weight = points_of(notebook.links)
  live by_tags = points_of(notebook.unweighed_links)
  live axes =
    plot.axes_for(notebook.current.last_week, (@by_weight + @by_tags).map(it => it.value), 6)

  <figure>
    <Chart axes={@axes} label="The food index in each week, by weight and by price tags alone">
      view lines() {
        <polygon class="gap" points={@axes.trace(@by_weight + @by_tags.reversed())}/>
        <polyline class="by-tags" points={@axes.trace(@by_tags)}/>
        <polyline class="by-weight" points={@axes.trace(@by_weight)}/>
      }
      view marks() {
        <Dot class="by-tags dot" axes={@axes} point={@by_tags[notebook.week]} radius={4.5}/>
        <Dot class="by-weight dot" axes={@axes} point={@by_weight[notebook.week]} radius={6.0}/>
      }
    </Chart>
    <figcaption>
      <span><i class="by-weight"></i>"By weight"</span>
      <span><i class="by-tags"></i>"Price tags alone"</span>
      <span><i class="gap"></i>"What only the scale could see"</span>
    </figcaption>
  </figure>
}
