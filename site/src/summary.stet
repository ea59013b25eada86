// What's said beside the finished patch, and the ways to go on.
import browser
import widgets/toasts
import ./mending { Mending, perfect_score }
import ./records
import ./session
import ./smithy { Seed, needle_count }
import ./words

// The link leads to the same rope and the same needles.
action copy_challenge(seed: Seed, score: Int) {
  skip if running

  link = "{window.location.origin}{window.location.pathname}?rope={seed}"
  dare = "I scored {score} of {perfect_score} at The Giant’s Needle. Try the same rope: {link}"
  if await Clipboard.write(dare) {
    toasts.show("Copied your score and a link to this rope.", kind: :success)
  } else {
    toasts.show("This browser wouldn’t copy it. The link is {link}", kind: :error, duration: 0s)
  }
}

pub view Summary(mending: Mending) {
  // The focus goes here and not to a button, where a Space that's still held would press it.
  <section class="summary" aria-labelledby="verdict" tabindex="-1" autofocus>
    <h2 id="verdict">{words.verdict(mending)}</h2>
    <p>
      <span>"Rope No. {mending.seed} scored {mending.score()} of {perfect_score}."</span>
      " "
      if records.is_new_best {
        <strong>"That’s your best yet!"</strong>
      } else if records.best > 0 {
        <span>"Your best is {records.best}."</span>
      }
    </p>
    <ol aria-label="Seams, clockwise from the top">
      for index in 0..needle_count {
        if mending.seams.get(index) is some(seam) {
          <li>
            <span class="motif">{seam.motif.name}</span>" "<b>{words.thickness(seam)}</b>
            if seam.timing is some(timing) { " "<small>{words.how_it_went(timing)}</small> }
          </li>
        } else {
          <li class="unsewn">"No rope left"</li>
        }
      }
    </ol>
    <div class="row">
      <button class="primary" on.click={session.start_new_rope()}>"New rope"</button>
      <button on.click={session.start(mending.seed)}>"Same rope again"</button>
      <button on.click={copy_challenge(mending.seed, mending.score())}>"Dare a friend"</button>
    </div>
  </section>
}
