// The controls for someone who's just listening.
import icons { Icon }
import ../state/audio
import ../state/playback
import ../state/session
import ../state/sleep_timer

pub view PauseButton() {
  <button on.click={playback.toggle_pause()}>
    if playback.is_paused {
      <Icon name={icons.play}/>
      "Play"
    } else {
      <Icon name={icons.pause}/>
      "Pause"
    }
  </button>
}

pub view GrowthSwitch() {
  <label class="growth">
    <input
      type="checkbox"
      role="switch"
      checked={session.layout.is_growing}
      on.change={session.toggle_growth()}
    />
    "Let it grow"
  </label>
}

pub view Listening() {
  <label>
    <span class="caption">"Volume"</span>
    // A browser doesn't let a finger start the sound until it's lifted, which is the change.
    <input
      type="range"
      min="0"
      max="100"
      value={audio.volume}
      on.input={audio.set_volume(value)}
      on.change={audio.wake()}
    />
  </label>
  <SleepTimer/>
}

view SleepTimer() {
  <div role="group" aria-label="Sleep timer">
    <p class="caption">
      match sleep_timer.minutes_left {
        some(left) if left > 0 => "Fades out in {left.with_noun("minute", "minutes")}"
        else => "Sleep timer, in minutes"
      }
    </p>
    <div class="choices">
      <button aria-pressed={sleep_timer.minutes is none} on.click={sleep_timer.cancel()}>
        "Off"
      </button>
      for minutes in sleep_timer.choices {
        <button
          aria-label="{minutes} minutes"
          aria-pressed={sleep_timer.minutes == minutes}
          on.click={sleep_timer.start(minutes)}
        >
          {minutes}
        </button>
      }
    </div>
  </div>
}

// Setting a piece down wakes the sound. This is for someone who has come to listen, and not to
// build.
pub view SoundInvitation() {
  if audio.status == :waiting {
    <button class="invitation" on.click={audio.wake()}>
      <Icon name={icons.headphones}/>"Turn the sound on"
    </button>
  }
}
