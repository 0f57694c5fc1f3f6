// Keeps the second half of a double click or tap off whatever the first half uncovered or moved
// there. Stet drops only the click, and a stroke, a slider or a list has acted by then.
//
// Controls are told apart by their elements, so rows that can move need keys of their own.
import browser

// The most milliseconds from the end of one half to the start of the other.
const longest_pause = 500.0

// How many pixels the second half may land from the first.
const mouse_drift = 8.0
const finger_drift = 40.0

const any_control = "button, input, select, label, [role]"

// `controls` are all that the page had as the press began.
data Press {
  event: browser.PointerEvent,
  control: Element,
  controls: List<Element>,
  ended: F64? = none,
}

var last: Press? = none
var is_dropping = false

pub fn guard_double_presses() {
  window.on_pointerdown(event => begin(event), capture: true)
  window.on_pointerup(event => end(event), capture: true)
  window.on_mousedown(event => drop(event), capture: true)
  window.on_touchstart(event => drop(event), capture: true, passive: false)

  // A click that's made by a key has no count.
  window.on_click(event => if event.detail > 0 { drop(event) }, capture: true)
}

fn begin(event: browser.PointerEvent) {
  control = control_of(event.target_element else return)
  press = Press { event, control, controls: document.query_selector_all(any_control) }
  @is_dropping = @last is some(first) and press.repeats(first) and press.strays_from(first)
  if @is_dropping { drop(event) } else { @last = press }
}

fn end(event: browser.PointerEvent) {
  if edit @last is some(press) and press.ended is none { press.ended = event.time_stamp }
  drop(event)
}

fn drop(event: Event) {
  if not @is_dropping { return }
  event.prevent_default()
  event.stop_immediate_propagation()
}

// Time is tested first, since a page test that asks for a position has to move to Chromium.
fn Press.repeats(self, first: Press) -> Bool {
  ended = first.ended else return false
  if not (first.event.time_stamp < @event.time_stamp < ended + longest_pause) { return false }
  drift = (@event.client_x - first.event.client_x).hypot(@event.client_y - first.event.client_y)
  drift <= (if @event.pointer_type == "mouse" { mouse_drift } else { finger_drift })
}

// A quick press on a neighbor is meant, so long as nothing has come, gone or moved.
fn Press.strays_from(self, first: Press) -> Bool {
  if @control == first.control { return false }
  there = document.element_from_point(first.event.client_x, first.event.client_y)
  @controls != first.controls or there.map(it => control_of(it)) != first.control
}

// A tile's insides are redrawn as it's painted, so a press counts as being on the whole control.
fn control_of(element: Element) -> Element { element.closest(any_control) else element }
