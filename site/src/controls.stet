// The caption, the strain bar and the button, which lie over the picture while there's a needle.
import ./session
import ./smithy { needle_count }
import ./words

pub fn press_key(event: KeyEvent) {
  event.prevent_default()
  if not event.repeat { session.press(:key(event.key)) }
}

pub fn release_key(event: KeyEvent) {
  // Some browsers would also click whichever button has the focus.
  if session.holder == :key(event.key) { event.prevent_default() }
  session.release(:key(event.key))
}

// A pen has buttons as a mouse does, and counts as one.
fn holder_of(event: PointerEvent) -> session.Holder {
  if event.touch { :finger(event.id) } else { :mouse }
}

fn press_pointer(event: PointerEvent) {
  // A browser would follow a tap with a mouseup, which would let go for the mouse.
  if event.touch { event.prevent_default() }
  if event.button == 0 { session.press(holder_of(event)) }
}

// A press anywhere in this twists the rope. With a handler for moves, it goes on hearing the
// pointer when that strays outside it. While another button is down, only mouseup tells that the
// main one has been let go.
pub view HoldArea(children: view(), ...div) {
  <div
    on.pointerdown={press_pointer(event)}
    on.pointermove={}
    on.pointerup={session.release(holder_of(event))}
    on.mouseup={if event.button == 0 { session.release(:mouse) }}
    on.pointercancel={session.cancel(holder_of(event))}
    on.contextmenu.prevent={}
    ...
  >
    children()
  </div>
}

// The children are in the plaque, unless their styles find them room under the title.
pub view Controls(caption: words.Caption, children: view()) {
  live strain = session.visit.shown().strain_percent()

  <div class="controls">
    children()
    <div role="status">
      <h2>{caption.headline}</h2>
      <p>{caption.detail}</p>
    </div>
    <div class="strain" class.high={@strain >= 80}>
      <span aria-hidden="true">"Strain"</span>
      <progress aria-label="Strain" max="100" value={@strain}></progress>
      <span aria-hidden="true">"Kink"</span>
    </div>
    <button
      id="twist"
      class="primary"
      class.held={session.visit.shown().is_held}
      on.keydown.enter={press_key(event)}
    >
      "Hold to twist"
      <kbd aria-hidden="true">"Space"</kbd>
    </button>
  </div>
}

// The seams so far, and the strands that are left for the rest.
pub view Tally() {
  live strands_left = session.visit.game.mending.survivors.size

  <div class="tally">
    <ol aria-label="Seams">
      for index in 0..needle_count {
        if session.visit.game.mending.seams.get(index) is some(seam) {
          <li
            class="sewn"
            class.empty-seam={seam.yarns.is_empty()}
            aria-label={words.thickness(seam)}
          >
            if seam.is_kinked { "×" } else { "{seam.yarns.size}" }
          </li>
        } else {
          <li
            aria-current={index + 1 == session.visit.game.needle_number()}
            aria-label="not sewn"
          ></li>
        }
      }
    </ol>
    <p>
      "{words.strands(@strands_left)} left"
      if words.kink_warning(@strands_left) is some(warning) { ", " <span>{warning}</span> }
    </p>
  </div>
}
