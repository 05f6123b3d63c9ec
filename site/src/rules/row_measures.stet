// Which measure a stall's row in the round shows. A price or a weight that's typed there is for it.
import ./stall { Stall }
import ./units { Measure, Week }

// The measures that have been chosen in a product's rows and have no price yet, by the stall's id.
pub type Chosen = Map<Int, Measure>

pub fn row_measure(stall: Stall, week: Week, chosen: Chosen) -> Measure {
  stall.sale_in(week)?.measure else chosen.get(stall.id) else stall.measure_in(week)
}
