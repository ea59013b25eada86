// The caption, the strain bar and the button, which lie over the picture while there's a needle.
import ./input
import ./session
import ./strain_bar { StrainBar }
import ./words

// The children are in the plaque, unless their styles find them room under the title.
pub view Controls(caption: words.Caption, children: view()) {
  <div class="controls plaque">
    children()
    <div role="status">
      <h2>{caption.headline}</h2>
      <p>{caption.detail}</p>
    </div>
    <StrainBar percent={session.visit.shown().strain_percent()}/>
    <button
      id="twist"
      class="primary"
      class.held={session.visit.shown().is_held}
      on.keydown.enter={input.press_key(event)}
    >
      "Hold to twist"
      <kbd aria-hidden="true">"Space"</kbd>
    </button>
  </div>
}
