// A field for a price or a weight. This file alone decides when what's typed there is entered.
//
// A field is left as soon as a press elsewhere begins, and entering it can move the rows, so that
// the press would miss what it was aimed at. So it's entered as the press is let go, which is just
// before the press does its own job. A finger's tap sends the mouse's events too.
import ../notebook

var is_press_held = false

task follow_presses {
  loop {
    await Window.wait_for(["mousedown"])

    // A select opens as it's pressed, and its release may never come. A field mustn't wait for
    // that, or it could be entered under the measure or the week that's chosen next.
    if not Window.find("select:hover", "id").is_empty() { continue }
    @is_press_held = true

    // A release can go unheard, so whatever comes next ends the press too.
    await Window.wait_for(["mouseup", "pointerup", "dragend", "contextmenu", "keydown"])
    @is_press_held = false
  }
}

pub view NumberField(saved: Str, on.enter: Text, ...input) {
  var typing: Text? = none

  // The browser reports a change only when the focus leaves, which it doesn't if the page is
  // reloaded, closed or put away. What has been typed is entered then too.
  task enter_on_leaving {
    run while @typing is not none

    await Window.wait_for(["pagehide", "visibilitychange"])
    if @typing is some(text) { await on.enter(text) }
    @typing = none
  }

  <input
    inputmode="decimal"
    disabled={notebook.is_closed}
    value={@typing else saved}
    on.input={@typing = value}
    on.change={
      await until not @is_press_held
      @typing = none
      await on.enter(value)
    }
    on.blur={
      await until not @is_press_held
      @typing = none
    }
    ...
  />
}
