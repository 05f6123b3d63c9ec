import icons { Icon }
import ../notebook
import ./wording

pub view WeekPicker() {
  <div class="week-picker">
    <button
      class="icon"
      aria-label="Earlier week"
      disabled={notebook.week == 0}
      on.click={notebook.turn_to(notebook.week - 1)}
    >
      <Icon name={icons.chevron_left}/>
    </button>
    <select aria-label="Week" value={Int(notebook.week)} on.change={notebook.turn_to(value)}>
      for week in reverse 0..=notebook.current.last_week {
        <option value="{week}">{wording.dated_week(notebook.current, week)}</option>
      }
    </select>
    <button
      class="icon"
      aria-label="Later week"
      disabled={notebook.is_latest_week}
      on.click={notebook.turn_to(notebook.week + 1)}
    >
      <Icon name={icons.chevron_right}/>
    </button>
  </div>
}
