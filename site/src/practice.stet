// The practice bench's needles, counts and buttons.
import widgets/tabs
import ./bench { Bench }
import ./session
import ./smithy { NeedleIndex, needle_count }

const needles: List<NeedleIndex> = List.filled_by(needle_count, index => index)

// It lies in the area that takes holds, where a press on a button would twist the rope too.
pub view Practice(bench: Bench) {
  <section class="bench" aria-labelledby="bench-title" on.pointerdown={event.stop_propagation()}>
    <div class="picker">
      <h3 id="bench-title">"Practice"</h3>
      <tabs.Tabs
        id="needles"
        class="needles"
        aria-label="Needle"
        items={needles}
        selected={bench.index()}
        on.select={session.practice(value)}
      >
        view label(index) { <span class="sr-only">"Needle "</span>"{index + 1}" }
      </tabs.Tabs>
    </div>
    <tabs.Panel id="needles" class="record">
      <dl class="counts">
        <div><dt>"Tries"</dt><dd>"{bench.tries().count}"</dd></div>
        <div><dt>"Clean"</dt><dd>"{bench.tries().clean}"</dd></div>
        <div><dt>"Clean in a row"</dt><dd>"{bench.tries().run}"</dd></div>
      </dl>
    </tabs.Panel>
    <div class="tools">
      <button on.click={session.leave_practice()}>
        if session.visit.game.phase is :finished { "Back to the patch" } else { "Sew this rope" }
      </button>
    </div>
  </section>
}
