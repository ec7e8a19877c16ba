// The rest of a double click or tap that traces is ignored, at either end of the cable.
import ./game { End }
import ./workbench

// Presses are timed, since a browser needn't count the taps in a double.
const longest_gap_ms = 500.0

var last_click: (End, F64)? = none

// Whether the latest press of the mouse or a finger carried on from the one that traced.
var is_repeat = false

// The button at one end of a cable, which is a letter on the left or a socket on the right.
pub view CableEnd(end: End, on.press, children: view(), ...button) {
  <button on.mousedown={begin(end, event)} on.click={if finish(end, event) { on.press() }} ...>
    children()
  </button>
}

fn begin(end: End, press: PointerEvent) {
  @is_repeat = @last_click is some((clicked, time))
    and clicked == end
    and press.time_stamp - time < longest_gap_ms
    and workbench.probe.has_just_traced(end)

  // A socket that took the focus would bring the cursor back to it.
  if @is_repeat and end is :right(_) { press.prevent_default() }
}

// Returns whether to act on the click. One that comes from Enter or Space has no count.
fn finish(end: End, click: PointerEvent) -> Bool {
  if click.click_count == 0 { return true }
  @last_click = (end, click.time_stamp)
  not @is_repeat
}
