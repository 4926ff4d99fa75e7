// The press that's under way on the site plan. The figures follow a lasso as it's drawn, but the
// selection only changes for good when it's let go.
import widgets/toasts
import ./map/plan
import ./map/shapes { Point }
import ./map/stroke { Stroke }
import ./rules/selection { Selection }
import ./state

data Press { pointer: Int, toggles: Bool, stroke: Stroke }

var press: Press? = none

pub live outline: List<Point> = if @press is some(held) and held.stroke.is_lasso() {
  held.stroke.points
} else {
  []
}

fn point_of(event: PointerEvent) -> Point {
  Point(event.x * plan.width / event.width, event.y * plan.height / event.height)
}

// A hand wobbles by as many pixels whatever the plan's size, and a finger by more than a mouse.
fn wobble_of(event: PointerEvent) -> F64 {
  pixels = if event.touch { 10.0 } else { 6.0 }
  pixels * plan.width / event.width
}

pub fn begin(event: PointerEvent) {
  is_second_finger = @press is some(held) and held.pointer != event.id
  if event.button != 0 or is_second_finger { return }
  @press = Press {
    pointer: event.id,
    toggles: event.shift,
    stroke: Stroke(point_of(event), wobble_of(event)),
  }
}

pub fn drag(event: PointerEvent) {
  if edit @press is some(held) and held.pointer == event.id {
    held.stroke.move_to(point_of(event))
    if held.stroke.is_lasso() { state.preview(Selection(held.stroke.plots()), held.toggles) }
  }
}

pub fn release(event: PointerEvent) {
  if @press?.pointer != event.id { return }
  held = @press.take() else return
  state.end_preview()
  plots = held.stroke.plots()
  picked = Selection(plots)
  if not picked.plots.is_empty() {
    state.pick(picked, toggles: held.toggles)
  } else if not plots.is_empty() {
    toasts.show("Undisturbed plots are the yardstick. Pick restored plots to compare with them.")
  } else if held.stroke.is_lasso() {
    toasts.show("The lasso caught no plots. Draw a loop around some of the rings.")
  }
}

pub fn cancel() {
  @press = none
  state.end_preview()
}

// Escape drops the lasso if there is one, and otherwise the selection.
pub fn escape() {
  if @press is none { state.pick(selection.everything()) }
  cancel()
}

// A button that's let go in another window may never be reported.
task cancel_on_leaving {
  loop {
    await Window.wait_for(["blur"])
    cancel()
  }
}
