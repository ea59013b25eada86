// The buttons in the corner, and the instructions that one of them opens.
import icons { Icon }
import widgets/dialog
import ./session
import ./sound

pub view Toolbar() {
  var shows_help = false
  live sound_label = if sound.is_muted { "Turn sound on" } else { "Turn sound off" }

  fn open_help() {
    session.interrupt()
    @shows_help = true
  }

  <div class="toolbar">
    <button
      class="icon ghost"
      aria-label={@sound_label}
      data-tip={@sound_label}
      on.click={sound.toggle()}
    >
      <Icon name={if sound.is_muted { icons.volume_x } else { icons.volume_2 }}/>
    </button>
    <button
      class="icon ghost"
      aria-label="How to play"
      data-tip="How to play"
      on.click={open_help()}
    >
      <Icon name={icons.circle_question_mark}/>
    </button>
  </div>
  if @shows_help { <Help on.close={@shows_help = false}/> }
}

view Help(on.close) {
  <dialog.Dialog aria-labelledby="help-title" on.close={on.close()}>
    <h2 id="help-title">"How to play"</h2>
    <p>"The giant has a patch to sew, six odd needles, and only ship’s rope for thread."</p>
    <ul>
      <li>
        <b>"Hold"</b>
        " Space, or anywhere on the picture, to twist the rope. The spots on the needle show where its strands point."
      </li>
      <li>
        <b>"Let go"</b>
        " to thrust. The rope unwinds as it flies, so let go about a third of a second after the spots line up with the eye. While the chalk lasts, rings show where the strands would land."
      </li>
      <li>
        <b>"Strands that strike the steel peel off"</b>
        " for good. Every eye can take all that you have left, at the right moment."
      </li>
      <li>
        <b>"Five seconds of twisting throws a kink,"</b>
        " which costs you that seam. It comes a tenth of a second sooner for each strand that has peeled off."
      </li>
    </ul>
    <p>"You score a point for each strand in each seam."</p>
    <p>
      <b>"To practice a needle,"</b>
      " choose its seam in the list beside your finished patch. Practice changes no score."
    </p>
    <footer><button class="primary" on.click={on.close()}>"Back to the mending"</button></footer>
  </dialog.Dialog>
}
