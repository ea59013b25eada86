// The bar that warns of a kink.
import ./zoom

const bar_id = "strain-bar"

pub view StrainBar(percent: Int) {
  <div class="strain" class.high={percent >= 80}>
    <span aria-hidden="true">"Strain"</span>
    <progress id={bar_id} aria-label="Strain" max="100" value={percent}></progress>
    <span aria-hidden="true">"Kink"</span>
  </div>
}

// Whether a zoom has put any of the bar off the screen. Its labels don't count.
pub fn is_hidden_by_zoom() -> Bool { zoom.hides("#{bar_id}") }
