// The practice bench's needles, counts and buttons.
import browser
import widgets/list_keys
import widgets/tabs
import ./bench { Bench }
import ./gauge { Band }
import ./needle { Timing }
import ./session
import ./smithy { NeedleIndex, needle_count }
import ./words

const needles: List<NeedleIndex> = List.filled_by(needle_count, index => index)

// It lies in the area that takes holds, where a press on a button would twist the rope too, and the
// mouseup that follows a tap would let go for the mouse.
pub view Practice(bench: Bench) {
  <section
    class="bench plaque"
    aria-labelledby="bench-title"
    on.pointerdown={event.stop_propagation()}
    on.mouseup={event.stop_propagation()}
  >
    <div class="picker" on.mount={take_arrows(element)}>
      <h3 id="bench-title">"Practice"</h3>
      <tabs.Tabs
        id="needles"
        class="needles"
        aria-label="Needle"
        items={needles}
        selected={bench.index()}
        on.select={session.switch_needle(value)}
      >
        view label(index) { <span class="sr-only">"Needle "</span>"{index + 1}" }
      </tabs.Tabs>
    </div>
    <tabs.Panel id="needles" class="record">
      <dl class="counts">
        <div><dt>"Tries"</dt><dd>"{bench.tries().count}"</dd></div>
        <div><dt>"Clean"</dt><dd>"{bench.tries().clean}"</dd></div>
        <div><dt>"Clean in a row"</dt><dd>"{bench.tries().run}"</dd></div>
      </dl>
      <Gauge
        band={bench.band}
        sweet_spot={bench.challenge.needle.sweet_spot}
        marks={bench.tries().marks}
      />
    </tabs.Panel>
    <div class="tools">
      // Space twists the rope wherever the focus is, so Enter works this as it does a button.
      <label>
        <input
          type="checkbox"
          role="switch"
          checked={bench.has_full_chalk}
          on.change={session.toggle_chalk()}
          on.keydown.enter={session.toggle_chalk()}
        />
        "Full chalk"
      </label>
      <button on.click={session.show_me()}>"Show me"</button>
      <button on.click={session.leave_practice()}>
        if session.visit.game.phase is :finished { "Back to the patch" } else { "Sew this rope" }
      </button>
    </div>
  </section>
}

// The tabs would go on from the one that has the focus, which may not be the needle that's up: a
// press moves the focus even if it switches nothing. So this hears their keys first.
fn take_arrows(picker: HTMLElement) { picker.on_keydown(event => go_by_key(event), capture: true) }

fn go_by_key(event: KeyboardEvent) {
  if event.alt_key or event.ctrl_key or event.meta_key { return }
  move = list_keys.move_for(event.key, :row) else return
  event.prevent_default()
  event.stop_propagation()
  up = session.visit.bench?.index() else return
  next = list_keys.item_after(move, up, needle_count, :wrap, _ => true) else return
  session.switch_needle(next)
  Window.focus_match("[role=tab][aria-selected=true]", 0)
}

view Gauge(band: Band, sweet_spot: Int, marks: [Timing]) {
  <figure class="gauge">
    <span>"½ s early"</span>
    <div class="track">
      <div
        class="band"
        style.left="{percent_along(band.first - sweet_spot)}%"
        style.right="{100.0 - percent_along(band.last - sweet_spot)}%"
      ></div>
      <ol aria-label="Last landings, oldest first">
        for i, mark in marks key i {
          <li
            class={if mark.is_clean { "dot" } else { "cross" }}
            style.left="{percent_along(mark.late_ms)}%"
            aria-label={words.mark(mark, sweet_spot)}
          ></li>
        }
      </ol>
    </div>
    <span>"½ s late"</span>
    <figcaption>{words.clean_span(band)}</figcaption>
  </figure>
}

fn percent_along(late_ms: Int) -> F64 {
  100.0 * F64(gauge.place_of(late_ms)) / F64(2 * gauge.reach_ms)
}
