// The press that's under way. A field is left as soon as a press begins, and saving it can move the
// rows, so that the press would miss what it was aimed at. So it's saved as the press is let go,
// which is just before the press does its own job. A finger's tap sends the mouse's events too.

pub var is_held = false

// It's different for each press of the mouse, a finger or a key.
pub var number = 0

pub action hold() {
  restart if running

  count()
  @is_held = true

  // A release can go unheard, so whatever comes next ends the press too.
  await Window.wait_for(["mouseup", "pointerup", "dragend", "contextmenu", "keydown"])
  @is_held = false
}

// A select opens as it's pressed, and its release may never come. A field mustn't wait for that, or
// it could be saved under the measure or the week that's chosen next.
pub fn skip_hold(event: PointerEvent) { event.stop_propagation() }

pub fn count() { @number += 1 }
