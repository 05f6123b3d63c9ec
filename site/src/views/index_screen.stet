// The first screen: the index, why it moved, and what to weigh next.
import ../notebook
import ./explanation { Explanation }
import ./headline { Headline }
import ./heap { ShrinkingHeap }
import ./index_chart { IndexChart }
import ./method { GettingStarted, Method }
import ./weigh_next { WeighNext }

pub view IndexScreen() {
  live has_entries = notebook.current.products.any(
    product => product.stalls.any(stall => not stall.entries.is_empty())
  )

  if @has_entries {
    <div class="overview">
      <section class="sheet" aria-label="The index"><Headline/><IndexChart/></section>
      <ShrinkingHeap/>
      <Explanation/>
      <WeighNext/>
    </div>
  } else {
    <GettingStarted/>
  }
  <Method/>
}
