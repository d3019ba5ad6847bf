// The controls for someone who's just listening.
import icons { Icon }
import ../state/audio
import ../state/playback

pub view Listening() {
  <button on.click={playback.toggle_pause()}>
    if playback.is_paused {
      <Icon name={icons.play}/>
      "Play"
    } else {
      <Icon name={icons.pause}/>
      "Pause"
    }
  </button>
  <label>
    <span class="caption">"Volume"</span>
    <input type="range" min="0" max="100" value={audio.volume} on.input={audio.set_volume(value)}/>
  </label>
}

// Setting a piece down wakes the sound. This is for someone who has come to listen, and not to
// build.
pub view SoundInvitation() {
  if audio.status == :waiting {
    <button class="invitation" on.click={audio.wake()}>
      <Icon name={icons.headphones}/>"Turn the sound on"
    </button>
  }
}
