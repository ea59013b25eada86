// What's said beside the finished patch, and the ways to go on.
import ./mending { Mending, perfect_score }
import ./session
import ./smithy { needle_count }
import ./words

pub view Summary(mending: Mending) {
  // The focus goes here and not to a button, where a Space that's still held would press it.
  <section class="summary" aria-labelledby="verdict" tabindex="-1" autofocus>
    <h2 id="verdict">{words.verdict(mending)}</h2>
    <p class="score">"Rope No. {mending.seed} scored {mending.score()} of {perfect_score}."</p>
    <ol aria-label="Seams, clockwise from the top">
      for index in 0..needle_count {
        if mending.seams.get(index) is some(seam) {
          <li><span class="motif">{seam.motif.name}</span>" "<b>{words.thickness(seam)}</b></li>
        } else {
          <li class="unsewn">"No rope left"</li>
        }
      }
    </ol>
    <div class="row">
      <button class="primary" on.click={session.start_new_rope()}>"New rope"</button>
      <button on.click={session.start(mending.seed)}>"Same rope again"</button>
    </div>
  </section>
}
