// The buttons in the corner.
import icons { Icon }
import ./sound

pub view Toolbar() {
  live sound_label = if sound.is_muted { "Turn sound on" } else { "Turn sound off" }

  <div class="toolbar">
    <button
      class="icon ghost"
      aria-label={@sound_label}
      data-tip={@sound_label}
      on.click={sound.toggle()}
    >
      <Icon name={if sound.is_muted { icons.volume_x } else { icons.volume_2 }}/>
    </button>
  </div>
}
