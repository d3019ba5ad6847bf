// The controls for someone who's just listening.
import icons { Icon }
import ../state/playback

pub view Listening() {
  <button on.click={playback.toggle_pause()}>
    if playback.is_paused {
      <Icon name={icons.play}/>
      "Play"
    } else {
      <Icon name={icons.pause}/>
      "Pause"
    }
  </button>
}
