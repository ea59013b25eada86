// Turns keys, the mouse and fingers into presses and releases of the one button.
import ./holder { Holder }
import ./session
import ./strain_bar
import ./zoom

// On a zoomed page, fingers are for getting back to normal size. Nor does anything else twist a
// rope whose kink couldn't be seen coming.
fn may_hold(by: Holder) -> Bool {
  if by is :finger(_) { not zoom.is_zoomed } else { not strain_bar.is_hidden_by_zoom() }
}

fn press(take by: Holder) {
  if may_hold(by) and holder.take_hold(by) { session.press() }
}

fn release(by: Holder) {
  if holder.current == by { session.release() }
}

fn cancel(by: Holder) {
  if holder.current == by { session.interrupt() }
}

// A key or a button that's let go in another window is never reported.
task let_go_on_leaving {
  loop {
    await Window.wait_for(["blur", "visibilitychange"])
    session.interrupt()
  }
}

task let_go_on_zooming {
  restart on zoom.close_up

  if holder.current is some(by) and not may_hold(by) { session.interrupt() }
}

pub fn press_key(event: KeyEvent) {
  event.prevent_default()
  if not event.repeat { press(:key(event.key)) }
}

pub fn release_key(event: KeyEvent) {
  // Some browsers would also click whichever button has the focus.
  if holder.current == :key(event.key) { event.prevent_default() }
  release(:key(event.key))
}

// A pen has buttons as a mouse does, and counts as one.
fn holder_of(event: PointerEvent) -> Holder {
  if event.touch { :finger(event.id) } else { :mouse }
}

fn press_pointer(event: PointerEvent) {
  // A browser would follow a tap with a mouseup, which would let go for the mouse.
  if event.touch { event.prevent_default() }
  if event.button == 0 { press(holder_of(event)) }
}

// A press anywhere in this twists the rope. With a handler for moves, it goes on hearing the
// pointer when that strays outside it. While another button is down, only mouseup tells that the
// main one has been let go.
pub view HoldArea(children: view(), ...div) {
  <div
    on.pointerdown={press_pointer(event)}
    on.pointermove={}
    on.pointerup={release(holder_of(event))}
    on.mouseup={if event.button == 0 { release(:mouse) }}
    on.pointercancel={cancel(holder_of(event))}
    on.contextmenu.prevent={}
    ...
  >
    children()
  </div>
}
