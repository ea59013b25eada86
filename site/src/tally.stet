// The seams so far, and the strands that are left for the rest.
import ./session
import ./smithy { needle_count }
import ./words

pub view Tally() {
  live strands_left = session.visit.game.mending.survivors.size

  <div class="tally">
    <ol class="seams" aria-label="Seams">
      for index in 0..needle_count {
        if session.visit.game.mending.seams.get(index) is some(seam) {
          <li
            class="sewn"
            class.empty-seam={seam.yarns.is_empty()}
            aria-label={words.thickness(seam)}
          >
            if seam.is_kinked { "×" } else { "{seam.yarns.size}" }
          </li>
        } else {
          <li
            aria-current={index + 1 == session.visit.game.needle_number()}
            aria-label="not sewn"
          ></li>
        }
      }
    </ol>
    <p>
      "{words.strands(@strands_left)} left"
      if words.kink_warning(@strands_left) is some(warning) { ", " <span>{warning}</span> }
    </p>
  </div>
}
