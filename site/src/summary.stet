// What's said beside the finished patch, and the ways to go on.
import browser
import icons { Icon }
import widgets/toasts
import ./mending { Mending, Seam, perfect_score }
import ./records
import ./session
import ./smithy { NeedleIndex, Seed, needle_count }
import ./words

// The link leads to the same rope and the same needles.
action copy_dare(seed: Seed, score: Int) {
  skip if running

  link = "{window.location.origin}{window.location.pathname}?rope={seed}"
  dare = "I scored {score} of {perfect_score} at The Giant’s Needle. Try the same rope: {link}"
  if await Clipboard.write(dare) {
    toasts.show("Copied your score and a link to this rope.", kind: :success)
  } else {
    toasts.show("This browser wouldn’t copy it. The link is {link}", kind: :error, duration: 0s)
  }
}

pub view Summary(mending: Mending) {
  // The focus goes here and not to a button, where a Space that's still held would press it.
  <section class="summary plaque" aria-labelledby="summary-title" tabindex="-1" autofocus>
    <h2 id="summary-title">{words.summary_heading(mending)}</h2>
    <p>
      <span>"Rope No. {mending.seed} scored {mending.score()} of {perfect_score}."</span>
      " "
      if records.is_new_best {
        <strong>"That’s your best yet!"</strong>
      } else if records.best > 0 {
        <span>"Your best is {records.best}."</span>
      }
    </p>
    <h3 id="practice-hint">"Choose a seam to practice its needle"</h3>
    <ol aria-label="Seams, clockwise from the top">
      for index in 0..needle_count { <SeamRow index={index} seam={mending.seams.get(index)}/> }
    </ol>
    <div class="row">
      <button class="primary" on.click={session.start_new_rope()}>"New rope"</button>
      <button on.click={session.start(mending.seed)}>"Same rope again"</button>
      <button on.click={copy_dare(mending.seed, mending.score())}>"Dare a friend"</button>
    </div>
  </section>
}

view SeamRow(index: NeedleIndex, seam: read Seam?) {
  <li>
    <button
      class="plain seam"
      aria-describedby="practice-hint"
      on.click={session.open_practice(index)}
    >
      if seam is some(sewn) {
        <span class="motif">{sewn.motif.name}</span>" "<b>{words.thickness(sewn)}</b>
        if sewn.timing is some(timing) { " "<small>{words.how_it_went(timing)}</small> }
      } else {
        <span class="unsewn">"No rope left"</span>
      }
      <Icon name={icons.chevron_right}/>
    </button>
  </li>
}
