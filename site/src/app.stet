// The page's frame. The rules are in rules/, the saved book in notebook.stet, and the parts of the
// page in views/.
import widgets/toasts
import ./notebook
import ./views/index_screen { IndexScreen }
import ./views/week_picker { WeekPicker }

view Page() {
  <div class="page">
    <div class="kente"></div>
    <header class="masthead">
      <img src="/heap.svg" alt="" width="46" height="46"/>
      <hgroup>
        <h1>"Market Price Round Book"</h1>
        <p>{notebook.current.market}</p>
      </hgroup>
    </header>
    <div class="bar"><WeekPicker/></div>
    <main><IndexScreen/></main>
    <toasts.ToastList/>
  </div>
}
