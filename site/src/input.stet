// Turns keys, the mouse and fingers into presses and releases of the one button.
import ./session

pub fn press_key(event: KeyEvent) {
  event.prevent_default()
  if not event.repeat { session.press(:key(event.key)) }
}

pub fn release_key(event: KeyEvent) {
  // Some browsers would also click whichever button has the focus.
  if session.holder == :key(event.key) { event.prevent_default() }
  session.release(:key(event.key))
}

// A pen has buttons as a mouse does, and counts as one.
fn holder_of(event: PointerEvent) -> session.Holder {
  if event.touch { :finger(event.id) } else { :mouse }
}

fn press_pointer(event: PointerEvent) {
  // A browser would follow a tap with a mouseup, which would let go for the mouse.
  if event.touch { event.prevent_default() }
  if event.button == 0 { session.press(holder_of(event)) }
}

// A press anywhere in this twists the rope. With a handler for moves, it goes on hearing the
// pointer when that strays outside it. While another button is down, only mouseup tells that the
// main one has been let go.
pub view HoldArea(children: view(), ...div) {
  <div
    on.pointerdown={press_pointer(event)}
    on.pointermove={}
    on.pointerup={session.release(holder_of(event))}
    on.mouseup={if event.button == 0 { session.release(:mouse) }}
    on.pointercancel={session.cancel(holder_of(event))}
    on.contextmenu.prevent={}
    ...
  >
    children()
  </div>
}
