// The page: a canvas that fills the window, the words and buttons that lie over it, and the sound.
import browser
import page
import site
import widgets/toasts
import widgets/tooltips
import ./controls
import ./cues
import ./input
import ./paint/scene
import ./paint/stage
import ./practice
import ./records
import ./session
import ./sound { Speaker }
import ./summary
import ./tally
import ./toolbar
import ./vector { at }
import ./web_audio { WebAudio }
import ./words
import ./zoom

// With this base, the built page works in any folder of a site.
const config = site.Config { base: "./" }

// The best score hears only what Visit.advance gives, which in practice is nothing.
claim never uses records.note_score except [session.advance]

with Speaker = WebAudio {}

live cue = cues.cue_of(session.visit.shown())

task sound_each_cue {
  restart on @cue

  sound.play(@cue.notes())
}

fn animate(canvas: HTMLCanvasElement) {
  pen = canvas.get_context("2d") else return
  var last_frame = await next_frame_ms()
  loop {
    now = await next_frame_ms()
    session.advance(max(0, now - last_frame))
    last_frame = now

    (width, height) = Window.size()
    size = at(F64(width), F64(height))
    sharpness = min(window.device_pixel_ratio, 2.0)
    fit(canvas, (size.x * sharpness).to_int_clamped(1), (size.y * sharpness).to_int_clamped(1))
    is_still = Window.matches_media("(prefers-reduced-motion: reduce)")
    plaque = page.rect(".controls, .summary")
    framing = stage.framing(size, plaque, scene.subject_of(session.visit))
    scene.draw(
      pen,
      session.visit,
      framing,
      sharpness,
      if is_still { 0.0 } else { F64(now) / 1000.0 },
    )
  }
}

fn next_frame_ms() -> Int { (await Window.next_frame()).round().to_int_clamped(0) }

// Setting a canvas's size is slow even if it's the same, so this does that only when it has to.
fn fit(canvas: HTMLCanvasElement, width: Int, height: Int) {
  if canvas.width != width { canvas.width = width }
  if canvas.height != height { canvas.height = height }
}

view Page() {
  live caption = words.caption(session.visit, zoom.is_zoomed)

  <main
    class="dark"
    on.keydown={if event.key == " " and @caption is not none { input.press_key(event) }}
    on.keyup={input.release_key(event)}
  >
    <h1>"The Giant’s Needle"</h1>
    <input.HoldArea class="scene" class.zoomed={zoom.is_zoomed}>
      <canvas
        role="img"
        aria-label={
          if @caption is none {
            "A giant holds up his patch"
          } else {
            "A giant aims a frayed rope at a needle's eye"
          }
        }
        on.mount={await animate(element)}
      ></canvas>
      if @caption is some(caption) {
        <controls.Controls caption={caption}>
          if session.visit.bench is some(bench) {
            <practice.Practice bench={bench}/>
          } else {
            <tally.Tally/>
          }
        </controls.Controls>
      }
    </input.HoldArea>
    if @caption is none { <summary.Summary mending={session.visit.game.mending}/> }
    <toolbar.Toolbar/>
    <tooltips.Tooltips/>
    <toasts.ToastList/>
  </main>
}
