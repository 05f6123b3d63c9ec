import ./explanation { Explanation }
import ./headline { Headline }
import ./heap { ShrinkingHeap }
import ./index_chart { IndexChart }
import ./weigh_next { WeighNext }

pub view IndexScreen() {
  <div class="overview">
    <section class="sheet" aria-label="The index"><Headline/><IndexChart/></section>
    <ShrinkingHeap/>
    <Explanation/>
    <WeighNext/>
  </div>
}
